// Finds where kriging dips below zero, as it does beside a storm.
//
// Such a cell counts as dry, so that it can't cancel rain that fell elsewhere in its basin. That's
// the only reason to visit the map, since a basin's plain mean comes straight from its weights. So
// an hour, or a patch, is skipped if it can be shown to have no such cell.

import masks
import parallel
import ./grid { Patch, Share }
import ./matrix
import ./square {
  Amounts, Cells, Lanes, Outline, Square, DippingHour, are_below, are_for, f32_lanes, narrowed,
  patch_vectors, patches_per_square, weighted_sum,
}

// A band's bounds have a lane for each patch, and then a vector with a lane for each square's tail.
const tail_vector = 3
const squares_per_band = tail_vector * f32_lanes / patches_per_square
type Bounds = [Lanes; tail_vector + 1]

// Some squares that one core works through together.
type Band {
  squares: List<Square>,
  // Each gauge has two rows, for when its share is positive and negative. Their sum for an hour is
  // negative for every patch that has a dip, and over 1 for every square whose tail matters.
  bounds: List<Bounds>,
  // The basins that the band touches, and each patch's shares, which go by position in that list.
  basins: List<Int>,
  shares: List<List<Share>>,
}

pub data Part { square: Square, outline: Outline, patches: List<Patch> }

pub spec fn Part.is_for(self, gauge_count: Int) -> Bool {
  @outline.limits.size == @patches.size <= patches_per_square
    and @outline.tails.size >= gauge_count
    and every limits in @outline.limits { limits.lowest.size >= gauge_count }
}

pub type Dips {
  bands: List<Band>,
  pub readonly gauge_count: Size,
  pub readonly basin_count: Size,
  undershoot: F64,
} where 2 * gauge_count <= u32.max_value()
  claim every band in @bands { band.is_laid_out_for(@gauge_count, @basin_count) }

// This is checked once, when the tables are built. It's then proved that no hour strays off them.
fn Band.is_laid_out_for(self, gauge_count: Size, basin_count: Size) -> Bool {
  @squares.size <= squares_per_band
    and @squares.all(square => square.width() >= gauge_count)
    and @bounds.size >= 2 * gauge_count
    and @basins.all(basin => 0 <= basin < basin_count)
    and @shares.size == squares_per_band * patches_per_square
    and @shares.all(own => own.all(share => 0 <= share.basin < @basins.size))
}

pub fn Dips.new(take parts: List<Part>, gauge_count: Size, basin_count: Size) -> Dips {
  proved require every part in parts { part.is_for(gauge_count) }
  claim result.gauge_count == gauge_count and result.basin_count == basin_count

  undershoot = parts.map(part => part.outline.undershoot).max() else 0.0
  if 2 * gauge_count > u32.max_value() { panic("a table fits in memory") }
  var bands = parallel.map(
    parts.chunks(squares_per_band).list(),
    some_parts => empty_band(some_parts, gauge_count),
  )
  for number, part in take parts { bands[number / squares_per_band].squares.push(part.square) }
  if not bands.all(band => band.is_laid_out_for(gauge_count, basin_count)) {
    panic("the tables have room for every gauge and basin")
  }

  Dips { bands, gauge_count, basin_count, undershoot }
}

// Returns a band that has everything but its squares.
fn empty_band(parts: [Part], gauge_count: Size) -> Band {
  require parts.size <= squares_per_band
  proved require every part in parts { part.is_for(gauge_count) }

  var bounds = List.filled(2 * gauge_count, [[F32(0); f32_lanes]; tail_vector + 1])
  var shares = List.filled(tail_vector * f32_lanes, List<Share>()), positions = Map<Int, Int>()
  for number, part in parts {
    for gauge, tail in part.outline.tails[..gauge_count] {
      bounds[2 * gauge][tail_vector][number] = narrowed(tail)
      bounds[2 * gauge + 1][tail_vector][number] = narrowed(-tail)
    }

    for i, limits in part.outline.limits {
      patch = number * patches_per_square + i
      for gauge, lowest in limits.lowest[..gauge_count] {
        bounds[2 * gauge][patch / f32_lanes][patch % f32_lanes] = narrowed(lowest)
        bounds[2 * gauge + 1][patch / f32_lanes][patch % f32_lanes] =
          narrowed(limits.highest[gauge])
      }

      for share in part.patches[i].shares {
        shares[patch].push(Share {
          ..share,
          basin: positions.get_or_insert(share.basin, positions.size),
        })
      }
    }
  }

  Band { squares: [], bounds, basins: positions.keys(), shares }
}

// Returns none if no cell can be below zero. A gauge that wasn't used has to be given what the
// others predict for it, which leaves the map as it would be without that gauge.
pub simd fn Dips.dipping_hour(self, readings_mm: [F64]) -> DippingHour? {
  require readings_mm.is_empty() or readings_mm.size == @gauge_count
  claim if result is some(hour) { hour.shares.size == @gauge_count }
  claim if readings_mm.is_empty() { result is none }

  if readings_mm.is_empty() { return none }
  (lowest, highest) = matrix.extremes(readings_mm)
  if lowest >= @undershoot * (highest - lowest) { return none }
  DippingHour(readings_mm, max(highest, -lowest))
}

// Returns each hour's dip in each basin, which is how far its cells are below zero, added up.
// Reading the tables takes longer than one hour's arithmetic, so it's much faster to pass many.
// That doesn't change any answer.
pub fn Dips.find(self, hours: [DippingHour]) -> List<List<F64>> {
  proved require are_for(hours, @gauge_count)
  claim result.size == hours.size and every dips in result { dips.size == @basin_count }

  if hours.is_empty() { return [] }
  var all = List.filled(hours.size, List.filled(@basin_count, 0.0))
  for number, found in parallel.map(@bands, band => @find_in(band, hours)) {
    basins = @bands[number].basins
    for hour, edit dips in all {
      for position, dip in found.chunk(hour, basins.size) { dips[basins[position]] += dip }
    }
  }

  all
}

// A bit for each patch that has to be visited, and for each square that needs all its patterns.
data Forecast { patches: u64, detailed: u64 }

simd fn Band.forecast(self, hour: DippingHour) -> Forecast {
  require 2 * hour.shares.size <= @bounds.size

  bounds = weighted_sum(@bounds, hour.terms, rows_per_gauge: 2)
  var patches: u64 = 0
  for v in 0..tail_vector {
    patches |= u64(masks.bitmask_x16(j => bounds[v][j] < 0.0)) << (v * f32_lanes)
  }

  Forecast { patches, detailed: masks.bitmask_x16(j => bounds[tail_vector][j] > 1.0) }
}

// Lists the hours that pass a test. Which ones will is too random for a branch.
inline fn choose(edit chosen: List<Int>, hours: [Int], passes: fn(Int) -> Bool) {
  claim every hour in chosen { hours.has(hour) }

  chosen.grow_to(hours.size, 0)
  var count = 0
  for i, hour in hours {
    invariant 0 <= count <= i and every k in 0..count { hours.has(chosen[k]) }

    chosen[count] = hour
    count += Int(passes(hour))
  }

  chosen.truncate(count)
}

// Returns each hour's dip in each of the band's basins. Every hour is taken through one small
// table before the next, so that the table stays in the nearest cache.
simd fn Dips.find_in(self, band: Band, hours: [DippingHour]) -> List<F64> {
  proved require band.is_laid_out_for(@gauge_count, @basin_count), are_for(hours, @gauge_count)
  claim result.size == hours.size * band.basins.size

  forecasts = hours.map(hour => band.forecast(hour))
  all = List.filled_by(hours.size, hour => hour)
  var amounts = Amounts(band.squares, hours.size)
  var totals = List.filled(matrix.area(band.basins.size, hours.size), [F32(0); f32_lanes])
  var visitors = List<Int>(), simple = List<Int>(), detailed = List<Int>(), chosen = List<Int>()

  for number, square in band.squares {
    first = number * patches_per_square
    (own_patches, own_bit) = (u64((1 << patches_per_square) - 1) << first, u64(1) << number)
    choose(edit visitors, all, hour => forecasts[hour].patches & own_patches != 0)
    if visitors.is_empty() { continue }
    choose(edit simple, visitors, hour => forecasts[hour].detailed & own_bit == 0)
    choose(edit detailed, visitors, hour => forecasts[hour].detailed & own_bit != 0)
    square.mix(hours, visitors, detailed, edit amounts)

    for patch in 0..square.patch_count() {
      bit = u64(1) << (first + patch)
      for is_detailed in [false, true] {
        choose(
          edit chosen,
          if is_detailed { detailed } else { simple },
          hour => forecasts[hour].patches & bit != 0,
        )
        patterns = square.patterns_in(patch, is_detailed)
        add_patch(edit totals, hours.size, chosen, amounts, patterns, band.shares[first + patch])
      }
    }
  }

  var dips = List.filled(totals.size, 0.0)
  for basin in 0..band.basins.size {
    for number, total in totals.chunk(basin, hours.size) {
      dips[number * band.basins.size + basin] =
        -hours[number].largest_mm * matrix.row_sum(f32_lanes, j => F64(total[j]))
    }
  }

  dips
}

const patch_group = 4

// Adds a patch's negative depths to the totals of the basins that they're in. `totals` has a row
// for each basin, with a place for each hour.
simd fn add_patch(
  edit totals: [Lanes],
  hour_count: Size,
  chosen: [Int],
  amounts: Amounts,
  patterns: [Cells],
  shares: [Share],
) {
  require hour_count == amounts.hour_count, patterns.size <= amounts.per_hour
  proved require are_below(chosen, hour_count)
  proved require every share in shares {
    share.basin >= 0 and (share.basin + 1) * hour_count <= totals.size
  }

  var rest = chosen
  while rest.size >= patch_group {
    add_dips(edit totals, hour_count, rest, amounts.depths<patch_group>(patterns, rest), shares)
    rest = rest[patch_group..]
  }

  while rest.size >= 1 {
    add_dips(edit totals, hour_count, rest, amounts.depths<1>(patterns, rest), shares)
    rest = rest[1..]
  }
}

inline fn add_dips<group>(
  edit totals: [Lanes],
  hour_count: Size,
  hours: [Int],
  depths: [Cells; group],
  shares: [Share],
) {
  require hours.size >= group

  var below = [[[F32(0); f32_lanes]; patch_vectors]; group]
  for i in 0..group {
    for v in 0..patch_vectors {
      for j in 0..f32_lanes {
        below[i][v][j] = if depths[i][v][j] < 0.0 { depths[i][v][j] } else { 0.0 }
      }
    }
  }

  for share in shares {
    edit row = totals.chunk(share.basin, hour_count)
    var sums = [[F32(0); f32_lanes]; group]
    for v in 0..patch_vectors {
      mask = u32(u16.wrap(share.cells >> (v * f32_lanes)))
      for i in 0..group {
        for j in 0..f32_lanes {
          sums[i][j] = if (mask >> j) & 1 != 0 { sums[i][j] + below[i][v][j] } else { sums[i][j] }
        }
      }
    }

    for i in 0..group {
      edit total = row[hours[i]]
      for j in 0..f32_lanes { total[j] += sums[i][j] }
    }
  }
}
