// Walks through a record a group of hours at a time.

part of rainfall

// A group fits in a core's cache, and shares one pass over the network.
const group_size = 64

// Visits the hours from `start` up to `end`, in order. `read_group` returns those in a shorter
// range. `visit` gets an hour's number, a network that serves it, the hour, and its sums there.
inline fn Estimator.each_hour<E>(
  self,
  start: Size,
  end: Size,
  read_group: fn(Size, Size) -> List<Hour> fails E,
  visit: fn(Int, Network, Hour, take List<F64>),
) fails E {
  var shared: Network? = none, number = start
  while number < end {
    hours = read_group(number, min(number + group_size, end))
    @kriging.share(edit shared, hours)
    network = shared else @kriging.whole
    var all_sums = network.sums_of_all(hours)
    for i, hour in hours {
      visit(number, network, hour, all_sums[i].take())
      number += 1
    }
  }
}
