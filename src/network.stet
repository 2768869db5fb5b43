// The solved kriging equations for a network of gauges, and the way to take gauges out of them.
//
// The equations aren't solved again. Removing a gauge changes each row of the solution by a
// multiple of one vector, and the answer is the same as if the gauge had never been there.

must only panic explicitly

import ./gauge_set { GaugeSet }
import ./hour { Hour }
import ./matrix { Matrix, add_multiple, add_product, f64_lanes, product_rows, tile_width }

pub type Network {
  // A row for each gauge, which its reading multiplies. Added up, those give:
  // - In the column of a gauge that's left, its pull. That's how far it reads above what the others
  //   predict, times its precision, which is 1 over the variance of that prediction.
  // - In the column of a gauge that's been removed, what the others predict.
  // - In a basin's column, the mean of its cells.
  pub readonly rows: Matrix,
  // The basins' columns start here, after the gauges' and their padding.
  pub readonly first_basin: Size,
  // Each gauge's precision, and minus each basin's variance. Variances are shares of the sill.
  pub readonly diagonal: List<F64>,
  pub readonly removed: GaugeSet,
  pub readonly basin_count: Size,
  pub readonly sill_mm2: F64,
  // The most that the order of removals can change a figure, as a share of its scale.
  pub readonly noise: F64,
}
  where removed.gauge_count == rows.height,
    diagonal.size == rows.width,
    first_basin == rows.height.round_up(tile_width),
    first_basin + basin_count <= rows.width

pub fn Network.new(
  take rows: Matrix,
  take diagonal: List<F64>,
  basin_count: Size,
  sill_mm2: F64,
  noise: F64,
) -> Network {
  require diagonal.size == rows.width, rows.height.round_up(tile_width) + basin_count <= rows.width
  claim result.is_whole() and result.basin_count == basin_count
  claim result.rows.height == (old rows).height

  (first_basin, removed) = (rows.height.round_up(tile_width), GaugeSet.empty(rows.height))
  Network { rows, first_basin, diagonal, removed, basin_count, sill_mm2, noise }
}

pub spec fn Network.is_whole(self) -> Bool {
  every gauge in 0..@rows.height { not @removed.has(gauge) }
}

// Whether gauges have been taken out ahead of time, for several hours to share. That's a shortcut,
// since it changes the order of an hour's removals.
pub fn Network.is_shared(self) -> Bool { @removed.count() > 0 }

// Every gauge that reported in the hour is still in the network.
pub spec fn Network.serves(self, hour: Hour) -> Bool { @removed.is_within(hour.missing) }

// Adds up the rows for an uneven hour. Measuring from the lowest reading keeps rounding errors in
// proportion to the readings' range.
pub simd fn Network.sums(self, hour: Hour) -> List<F64> {
  require hour.readings_mm.size >= @rows.height
  claim result.size == @rows.width

  @rows.sum_of_rows(@factors(hour))
}

inline fn Network.factors(self, hour: Hour) -> List<F64> {
  hour.readings_mm[..@rows.height].map(mm => hour.above_lowest(mm))
}

// Returns exactly what `sums` would for each uneven hour. An even hour gets an empty list.
// Hours that need most of the rows read them together, unless they'd leave a tile nearly empty.
pub simd fn Network.sums_of_all(self, hours: [Hour]) -> List<List<F64>> {
  proved require every hour in hours { hour.missing.gauge_count == @rows.height }
  claim result.size == hours.size
  claim every number, hour in hours { hour.is_even() or result[number].size == @rows.width }

  var together = List<Int>(), all = List.filled(hours.size, List<F64>())
  for number, hour in hours {
    if 3 * hour.readings_mm.count(mm => mm > hour.lowest_mm) > @rows.height {
      together.push(number)
    }
  }

  if together.size % f64_lanes < 3 { together.truncate(together.size / f64_lanes * f64_lanes) }
  if not together.is_empty() {
    var factors = Matrix.zeros(@rows.height, together.size)
    for column, number in together { factors.set_column(column, @factors(hours[number])) }
    product = product_rows(factors, @rows, together.size)
    for row, number in together { all[number] = copy product.row(row) }
  }

  for number, hour in hours {
    if all[number].is_empty() and not hour.is_even() { all[number] = @sums(hour) }
  }

  all
}

// Gauges that have been taken out of a network, one after another. What's left of the network's
// rows is those, less these rows transposed, times themselves.
pub type Removals {
  pub readonly rows: Matrix,
  // What's left of the network's diagonal.
  pub readonly diagonal: List<F64>,
  steps: List<Step>,
  factors: List<F64>,
} where rows.height == steps.size, rows.width == diagonal.size
  // Taking a gauge out twice would spoil every figure.
  claim every j in 0..@steps.size {
    every i in 0..j { @steps[i].gauge != @steps[j].gauge }
  }
  claim every step in @steps { 0 <= step.gauge < @diagonal.size }

pub spec fn Removals.has(self, gauge: Int) -> Bool {
  any step in @steps { step.gauge == gauge }
}

// Between them, the network and the removals have taken out each missing gauge once, and no other.
pub spec fn Network.leaves_out(self, removals: Removals, missing: GaugeSet) -> Bool {
  missing.gauge_count == @rows.height and every gauge in 0..@rows.height {
    Int(@removed.has(gauge)) + Int(removals.has(gauge)) == Int(missing.has(gauge))
  }
}

// `scale` is 1 over the square root of the gauge's precision when it was removed.
data Step { gauge: Int, scale: F64 }

pub fn Removals.new(take diagonal: List<F64>, expected_count: Size) -> Removals {
  require diagonal.size % tile_width == 0

  var made = Removals { rows: Matrix.zeros(0, diagonal.size), diagonal, steps: [], factors: [] }
  made.rows.reserve(expected_count)
  made.steps.reserve(expected_count)
  made.factors.reserve(expected_count)
  made
}

// Removes a gauge, given its row of the network. Some other gauge has to be left.
pub simd fn Removals.add(edit self, gauge: Int, network_row: [F64]) {
  require 0 <= gauge < @diagonal.size, network_row.size == @diagonal.size
  proved require not @has(gauge)

  claim @diagonal.size == old @diagonal.size and @rows.height == old @rows.height + 1
  claim every each in 0..@diagonal.size { @has(each) == (each == gauge or (old self).has(each)) }

  @factors.clear()
  for k in 0..@rows.height { @factors.push(-@rows.at(k, gauge)) }
  root = @diagonal[gauge].sqrt()
  scale = 1.0 / root
  @rows.push_combination(network_row, @factors)

  edit row = @rows.row(@rows.height - 1)
  edit diagonal = @diagonal[..row.size]
  for vector in 0..row.size / f64_lanes {
    for lane in 0..f64_lanes {
      i = vector * f64_lanes + lane
      row[i] *= scale
      diagonal[i] -= row[i] * row[i]
    }
  }

  // With just the root here, the gauge's column would become zero. This makes it the prediction.
  row[gauge] = root + scale
  @steps.push(Step { gauge, scale })
}

// Takes the removed gauges, from the given one on, out of a sum of the network's rows. Each one's
// column ends up with its prediction, less any reading that was counted for it.
pub simd fn Removals.apply(self, edit sums: [F64], first: Size) {
  require sums.size == @rows.width

  for k in first..@steps.size {
    add_multiple(edit sums, -sums[@steps[k].gauge] * @steps[k].scale, @rows.row(k))
  }
}

// Suspects will need a little more room.
const spare_removals = 4

pub fn Network.removals_for(self, missing: GaugeSet) -> Removals {
  proved require @removed.is_within(missing)

  claim @leaves_out(result, missing)
  claim result.diagonal.size == @rows.width

  gauges = missing.beyond(@removed)
  var removals = Removals(@diagonal, gauges.size + spare_removals)
  for i, gauge in gauges {
    invariant every each in 0..@rows.height { removals.has(each) == gauges[..i].has(each) }

    removals.add(gauge, @rows.row(gauge))
  }

  removals
}

// The absent gauges' own rows mean nothing afterward.
pub fn Network.without(take self, absent: GaugeSet) -> Network {
  proved require @removed.is_within(absent)

  claim identical(result.removed, absent) and result.basin_count == old @basin_count

  removals = @removals_for(absent)
  add_product(edit @rows.rows(0, @rows.height), -1.0, removals.rows, removals.rows)
  (@diagonal, @removed) = (removals.diagonal, absent)
  self
}

// Returns the basins' part of the diagonal once some gauges are removed. An even hour needs no
// more than that, so this leaves out the columns of all the other gauges.
pub fn Network.basin_diagonal(self, missing: GaugeSet) -> List<F64> {
  proved require @removed.is_within(missing)

  claim result.size == @basin_count

  gauges = missing.beyond(@removed)
  first_basin = gauges.size.round_up(tile_width)
  var row = List.filled(first_basin + @rows.width - @first_basin, 0.0)
  @narrow(edit row, @diagonal, gauges)
  var removals = Removals(row, gauges.size)
  for i, gauge in gauges {
    invariant every each in 0..row.size { removals.has(each) == (each < i) }

    @narrow(edit row, @rows.row(gauge), gauges)
    removals.add(i, row)
  }

  copy removals.diagonal[first_basin..][..@basin_count]
}

// Copies the columns of some gauges, and of all the basins.
inline fn Network.narrow(self, edit short: [F64], long: [F64], gauges: [Int]) {
  for i, gauge in gauges { short[i] = long[gauge] }
  short[gauges.size.round_up(tile_width)..].copy_from(long[@first_basin..])
}

// For each basin, averages a value for each gauge by the size of its weight there, after the
// removals. `counts` has 1 for each gauge that's left, and both lists have 0 for the others.
pub simd fn Network.local_means(
  self,
  removals: Removals,
  values: [F64],
  counts: [F64],
) -> List<F64> {
  require values.size == counts.size, values.size <= @rows.width
  claim result.size == @basin_count

  var means = List.filled(@basin_count.round_up(f64_lanes), 0.0)
  for basin in 0..means.size by 4 * f64_lanes {
    edit part = means[basin..]
    match part.size / f64_lanes {
      1 => @local_means_from<1>(basin, edit part, removals, values, counts)
      2 => @local_means_from<2>(basin, edit part, removals, values, counts)
      3 => @local_means_from<3>(basin, edit part, removals, values, counts)
      else => @local_means_from<4>(basin, edit part, removals, values, counts)
    }
  }

  means.truncate(@basin_count)
  means
}

// The weights are worked out in registers, for this many gauges at a time, and never stored.
const block = 4

simd fn Network.local_means_from<vectors>(
  self,
  basin: Size,
  edit means: [F64],
  removals: Removals,
  values: [F64],
  counts: [F64],
) {
  require means.size >= vectors * f64_lanes, values.size == counts.size, values.size <= @rows.width
  require @first_basin + basin + vectors * f64_lanes <= @rows.width

  (width, left) = (@rows.width, @first_basin + basin)
  updates = removals.rows.rows(0, removals.rows.height)
  var totals = [[0.0; f64_lanes]; vectors], sizes = [[0.0; f64_lanes]; vectors]
  var rows = @rows.rows(0, @rows.height), top: Size = 0
  while rows.size >= width and top + block <= values.size {
    var changes = [[0.0; f64_lanes]; block * vectors], rest = updates
    while rest.size >= width {
      (by_gauge, by_basin) = (rest[top..top + block], rest[left..left + vectors * f64_lanes])
      for i in 0..block {
        for v in 0..vectors {
          for j in 0..f64_lanes {
            changes[i * vectors + v][j] =
              by_gauge[i].mul_add(by_basin[v * f64_lanes + j], changes[i * vectors + v][j])
          }
        }
      }

      rest = rest[width..]
    }

    for i in 0..block {
      if rows.size >= width {
        (before, value, count) =
          (rows[left..left + vectors * f64_lanes], values[top + i], counts[top + i])
        for v in 0..vectors {
          for j in 0..f64_lanes {
            size = (changes[i * vectors + v][j] - before[v * f64_lanes + j]).abs()
            totals[v][j] = size.mul_add(value, totals[v][j])
            sizes[v][j] = size.mul_add(count, sizes[v][j])
          }
        }

        rows = rows[width..]
      }
    }

    top += block
  }

  for v in 0..vectors {
    for j in 0..f64_lanes { means[v * f64_lanes + j] = totals[v][j] / sizes[v][j] }
  }
}
