// A set of gauges, with a bit for each.

pub const word_bits = 64

pub data GaugeSet { words: List<u64> }

pub fn GaugeSet.empty(gauge_count: Size) -> GaugeSet {
  GaugeSet { words: List.filled(gauge_count.ceil_div(word_bits), u64(0)) }
}

pub fn GaugeSet.add(edit self, gauge: Int) {
  @words[gauge / word_bits] |= u64(1) << (gauge % word_bits)
}

pub fn GaugeSet.keep_only(edit self, other: GaugeSet) {
  for number, edit word in @words { word &= other.words[number] }
}

pub inline fn GaugeSet.count(self) -> Int { @words.sum(word => Int(word.count_ones())) }

// Lists the gauges that are in this set and not in the other, in order.
pub fn GaugeSet.beyond(self, other: GaugeSet) -> List<Int> {
  var gauges = List<Int>()
  for number, word in @words {
    var left = word & ~other.words[number]
    while left != 0 {
      gauges.push(number * word_bits + left.trailing_zeros())
      left &= left - 1
    }
  }

  gauges
}

// For each byte, the positions of its bits that are clear, and then zeros.
const clear_bits: List<[u8; 8]> = List.filled_by(256, byte => clear_bits_of(byte))

fn clear_bits_of(byte: Int) -> [u8; 8] {
  var positions = [u8(0); 8], count = 0
  for bit in 0..8 {
    if (byte >> bit) & 1 == 1 { continue }
    positions[count] = u8(bit)
    count += 1
  }

  positions
}

// Lists the gauges that aren't in the set, in order. It writes eight at a time, and the next eight
// overwrite any of those that were too many.
pub simd fn GaugeSet.others(self, gauge_count: Size) -> List<Int> {
  var gauges = List.filled(gauge_count - @count(), 0), first: Size = 0, listed: Size = 0
  while listed + 8 <= gauges.size {
    byte = u8.wrap(@words[first / word_bits] >> (first % word_bits))
    for j in 0..8 { gauges[listed + j] = first + Int(clear_bits[byte][j]) }
    listed += 8 - byte.count_ones()
    first += 8
  }

  for gauge in first..gauge_count {
    if (@words[gauge / word_bits] >> (gauge % word_bits)) & 1 == 1 { continue }
    gauges[listed] = gauge
    listed += 1
  }

  gauges
}
