// A set of gauges, with a bit for each.

pub const word_bits = 64

pub data GaugeSet { words: List<u64> }

pub fn GaugeSet.empty(gauge_count: Size) -> GaugeSet {
  GaugeSet { words: List.filled(gauge_count.ceil_div(word_bits), u64(0)) }
}

pub fn GaugeSet.add(edit self, gauge: Int) {
  @words[gauge / word_bits] |= u64(1) << (gauge % word_bits)
}

pub fn GaugeSet.keep_only(edit self, other: GaugeSet) {
  for number, edit word in @words { word &= other.words[number] }
}

pub inline fn GaugeSet.count(self) -> Int { @words.sum(word => Int(word.count_ones())) }

// Lists the gauges that are in this set and not in the other, in order.
pub fn GaugeSet.beyond(self, other: GaugeSet) -> List<Int> {
  var gauges = List<Int>()
  for number, word in @words {
    var left = word & ~other.words[number]
    while left != 0 {
      gauges.push(number * word_bits + left.trailing_zeros())
      left &= left - 1
    }
  }

  gauges
}
