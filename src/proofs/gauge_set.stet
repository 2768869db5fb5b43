// Why a GaugeSet's tricks with bits count and list the right gauges.

part of gauge_set

fn ones_below(word: u64, end: Int) -> Int {
  require 0 <= end < 64

  (word & ((u64(1) << end) - 1)).count_ones()
}

proof fn one_more_bit(word: u64, k: Int) {
  require 0 <= k < 63
  claim ones_below(word, k + 1) == ones_below(word, k) + Int(has_bit(word, k))
}

// If a word's low bits stand for the gauges from `first` on, counting the bits counts the gauges.
proof fn bits_count(set: GaugeSet, first: Int, word: u64, end: Int) {
  require first >= 0, 0 <= end < 64
  require every k in 0..end { has_bit(word, k) == set.has(first + k) }
  claim set.count_below(first + end) == set.count_below(first) + ones_below(word, end)

  if end > 0 {
    bits_count(set, first, word, end - 1)
    one_more_bit(word, end - 1)
  }
}

proof fn words_count(set: GaugeSet, count: Int) {
  require 0 <= count <= set.words.size
  claim set.words[..count].sum(word => Int(word.count_ones())) == set.count_below(count * word_bits)

  if count > 0 {
    word = set.words[count - 1]
    words_count(set, count - 1)
    bits_count(set, (count - 1) * word_bits, word, 63)
    prove word.count_ones() == ones_below(word, 63) + Int(has_bit(word, 63))
  }
}

proof fn none_between(set: GaugeSet, start: Int, end: Int) {
  require set.gauge_count <= start <= end
  claim set.count_below(end) == set.count_below(start)
}

proof fn one_more_counts(before: GaugeSet, after: GaugeSet, gauge: Int, end: Int) {
  require gauge >= 0,
    every each in 0..end { after.has(each) == (each == gauge or before.has(each)) }
  claim after.count_below(end)
    == before.count_below(end) + Int(gauge < end and not before.has(gauge))

  if end > 0 { one_more_counts(before, after, gauge, end - 1) }
}

proof fn counts_grow(set: GaugeSet, start: Int, end: Int) {
  require 0 <= start <= end
  claim 0 <= set.count_below(end) - set.count_below(start) <= end - start
}

// Where a gauge goes in the list of those that aren't in the set.
spec fn GaugeSet.place_of(self, gauge: Int) -> Int { gauge - @count_below(gauge) }

spec fn GaugeSet.is_other_at(self, gauge: Int, place: Int) -> Bool {
  0 <= gauge < @gauge_count and not @has(gauge) and @place_of(gauge) == place
}

fn is_entry_right(byte: u8, place: Int) -> Bool {
  require 0 <= place < 8

  bit = Int(clear_bits[byte][place])
  place >= 8 - byte.count_ones()
    or (bit < 8 and (u64(byte) >> bit) & 1 == 0 and bit - ones_below(byte, bit) == place)
}

proof fn table_is_right(byte: u8, place: Int) {
  require 0 <= place < 8
  claim is_entry_right(byte, place)
}

proof fn byte_lists_others(set: GaugeSet, first: Int, byte: u8) {
  require 0 <= first, first % 8 == 0, first + 8 <= set.gauge_count
  require byte == u8.wrap(set.words[first / word_bits] >> (first % word_bits))
  claim set.count_below(first + 8) == set.count_below(first) + byte.count_ones()
  claim every j in 0..8 - byte.count_ones() {
    set.is_other_at(first + Int(clear_bits[byte][j]), set.place_of(first) + j)
  }

  prove every k in 0..8 { has_bit(byte, k) == set.has(first + k) }
  prove every j in 0..8 - byte.count_ones() {
    set.is_other_at(first + Int(clear_bits[byte][j]), set.place_of(first) + j)
  } by {
    table_is_right(byte, j)
    bits_count(set, first, byte, Int(clear_bits[byte][j]))
  }
}

// Each gauge outside the set has a place of its own, so a list with every place right has them all.
proof fn places_list_others(set: GaugeSet, gauges: [Int]) {
  require gauges.size == set.place_of(set.gauge_count)
  require every i, gauge in gauges { set.is_other_at(gauge, i) }
  claim set.lists_others(gauges)

  prove every j in 0..gauges.size {
    every i in 0..j { gauges[i] < gauges[j] }
  } by {
    places_rise(set, gauges[j], gauges[i])
  }

  prove every gauge in 0..set.gauge_count {
    if not set.has(gauge) { gauges.has(gauge) }
  } by {
    places_rise(set, gauge, set.gauge_count)
    places_rise(set, gauge, gauges[set.place_of(gauge)])
    places_rise(set, gauges[set.place_of(gauge)], gauge)
  }
}

proof fn places_rise(set: GaugeSet, gauge: Int, later: Int) {
  require gauge >= 0, not set.has(gauge)
  claim if gauge < later { set.place_of(gauge) < set.place_of(later) }
}

pub proof fn two_are_outside(set: GaugeSet, first: Int, second: Int) {
  require 0 <= first < second < set.gauge_count, not set.has(first), not set.has(second)
  claim set.count_below(set.gauge_count) <= set.gauge_count - 2

  // Each has a place of its own in the list of the gauges that aren't in the set.
  places_rise(set, first, second)
  places_rise(set, second, set.gauge_count)
}
