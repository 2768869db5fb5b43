// A set of gauges, with a bit for each.

must only panic explicitly

part proofs/gauge_set

const word_bits = 64

pub type GaugeSet { pub readonly gauge_count: Size, words: List<u64> }
  where words.size == (gauge_count + word_bits - 1) / word_bits
  claim every gauge in @gauge_count..@words.size * word_bits { not is_set(@words, gauge) }

spec fn is_set(words: [u64], gauge: Int) -> Bool {
  0 <= gauge < words.size * word_bits and has_bit(words[gauge / word_bits], gauge % word_bits)
}

pub spec fn GaugeSet.has(self, gauge: Int) -> Bool {
  opaque

  claim if result { 0 <= gauge < @gauge_count }

  is_set(@words, gauge)
}

pub spec fn GaugeSet.is_within(self, other: GaugeSet) -> Bool {
  @gauge_count == other.gauge_count and every gauge in 0..@gauge_count {
    if @has(gauge) { other.has(gauge) }
  }
}

// How many of the gauges below `end` are in the set.
pub spec fn GaugeSet.count_below(self, end: Int) -> Int {
  decreases end
  claim 0 <= result <= max(end, 0)
  claim (result == 0) == every gauge in 0..end { not @has(gauge) }
  claim (result >= end) == every gauge in 0..end { @has(gauge) }

  if end <= 0 { 0 } else { @count_below(end - 1) + Int(@has(end - 1)) }
}

pub spec fn is_rising(gauges: [Int]) -> Bool {
  every j in 0..gauges.size {
    every i in 0..j { gauges[i] < gauges[j] }
  }
}

pub fn GaugeSet.empty(gauge_count: Size) -> GaugeSet {
  claim result.gauge_count == gauge_count
  claim every gauge in 0..gauge_count { not result.has(gauge) }

  GaugeSet { gauge_count, words: List.filled(gauge_count.ceil_div(word_bits), u64(0)) }
}

pub fn GaugeSet.add(edit self, gauge: Int) {
  require 0 <= gauge < @gauge_count

  claim every each in 0..@gauge_count { @has(each) == (each == gauge or (old self).has(each)) }
  claim @count_below(@gauge_count)
    == (old self).count_below(@gauge_count) + Int(not (old self).has(gauge))

  @words[gauge / word_bits] |= u64(1) << (gauge % word_bits)
  proof one_more_counts(old self, self, gauge, @gauge_count)
}

pub const block_size = 16

// Adds a gauge for each bit, counting from `first`.
pub inline fn GaugeSet.add_block(edit self, first: Size, bits: u16) {
  require first % block_size == 0, first + block_size <= @gauge_count

  claim every gauge in 0..@gauge_count {
    @has(gauge) == (has_bit(bits, gauge - first) or (old self).has(gauge))
  }

  @words[first / word_bits] |= u64(bits) << (first % word_bits)
}

pub fn GaugeSet.add_all(edit self, other: GaugeSet) {
  require other.gauge_count == @gauge_count

  claim every gauge in 0..@gauge_count {
    @has(gauge) == ((old self).has(gauge) or other.has(gauge))
  }

  for number, edit word in @words { word |= other.words[number] }
  prove every number, word in @words { word == (old @words)[number] | other.words[number] }
}

pub fn GaugeSet.keep_only(edit self, other: GaugeSet) {
  require other.gauge_count == @gauge_count

  claim every gauge in 0..@gauge_count {
    @has(gauge) == ((old self).has(gauge) and other.has(gauge))
  }

  for number, edit word in @words { word &= other.words[number] }
  prove every number, word in @words { word == (old @words)[number] & other.words[number] }
}

pub inline fn GaugeSet.count(self) -> Int {
  claim result == @count_below(@gauge_count)

  proof words_count(self, @words.size)
  proof none_between(self, @gauge_count, @words.size * word_bits)
  @words.sum(word => Int(word.count_ones()))
}

// Lists the gauges that are in this set and not in the other, in order.
pub fn GaugeSet.beyond(self, other: GaugeSet) -> List<Int> {
  require other.gauge_count == @gauge_count

  claim @lists_beyond(other, result, @gauge_count)

  var gauges = List<Int>()
  for number, word in @words {
    var left = word & ~other.words[number]
    spec all = left
    spec var done = 0
    prove every gauge in number * word_bits..(number + 1) * word_bits {
      has_bit(all, gauge - number * word_bits) == (@has(gauge) and not other.has(gauge))
    }

    while left != 0 {
      invariant 0 <= done <= word_bits
      invariant every bit in 0..64 { has_bit(left, bit) == (bit >= done and has_bit(all, bit)) }
      invariant @lists_beyond(other, gauges, number * word_bits + done)

      gauges.push(number * word_bits + left.trailing_zeros())
      spec done = left.trailing_zeros() + 1
      left &= left - 1
    }
  }

  gauges
}

// The list has, in order, just the gauges below `end` that are in this set and not in the other.
pub spec fn GaugeSet.lists_beyond(self, other: GaugeSet, gauges: [Int], end: Int) -> Bool {
  is_rising(gauges)
    and (every gauge in gauges { gauge < end and @has(gauge) and not other.has(gauge) })
    and every gauge in 0..end {
      if @has(gauge) and not other.has(gauge) { gauges.has(gauge) }
    }
}

// For each byte, the positions of its bits that are clear, and then zeros.
const clear_bits: List<[u8; 8]> = List.filled_by(256, byte => clear_bits_of(byte))

fn clear_bits_of(byte: Int) -> [u8; 8] {
  var positions = [u8(0); 8], count = 0
  for bit in 0..8 {
    if (byte >> bit) & 1 == 1 { continue }
    positions[count] = u8(bit)
    count += 1
  }

  positions
}

// Lists the gauges that aren't in the set, in order. It writes eight at a time, and the next eight
// overwrite any of those that were too many.
pub simd fn GaugeSet.others(self) -> List<Int> {
  claim @lists_others(result)

  var gauges = List.filled(@gauge_count - @count(), 0), first: Size = 0, listed: Size = 0
  while listed + 8 <= gauges.size {
    invariant first % 8 == 0 and first <= @gauge_count and listed == @place_of(first)

    // The places before `listed` are final, whatever has been written beyond them.
    invariant every i in 0..listed { @is_other_at(gauges[i], i) }

    proof counts_grow(self, first, @gauge_count)
    byte = u8.wrap(@words[first / word_bits] >> (first % word_bits))
    proof byte_lists_others(self, first, byte)
    for j in 0..8 { gauges[listed + j] = first + Int(clear_bits[byte][j]) }

    listed += 8 - byte.count_ones()
    first += 8
  }

  for gauge in first..@gauge_count {
    invariant listed == @place_of(gauge) and listed <= gauges.size
    invariant every i in 0..listed { @is_other_at(gauges[i], i) }

    if (@words[gauge / word_bits] >> (gauge % word_bits)) & 1 == 1 { continue }
    proof places_rise(self, gauge, @gauge_count)
    gauges[listed] = gauge
    listed += 1
  }

  proof places_list_others(self, gauges)
  gauges
}

// The list has, in order, just the gauges that aren't in the set.
pub spec fn GaugeSet.lists_others(self, gauges: [Int]) -> Bool {
  is_rising(gauges)
    and (every gauge in gauges { 0 <= gauge < @gauge_count })
    and every gauge in 0..@gauge_count { gauges.has(gauge) == not @has(gauge) }
}
