// Finds where kriging dips below zero, as it does beside a storm.
//
// Such a cell counts as dry, so that it can't cancel rain that fell elsewhere in its basin. That's
// the only reason to visit the map, since a basin's plain mean comes straight from its weights. So
// an hour, or a patch, is skipped if it can be shown to have no such cell.

import masks
import parallel
import ./grid { Patch, Share }
import ./matrix
import ./square {
  Cells, Lanes, Outline, Square, Term, lanes, narrowed, patch_vectors, terms_of, weighted_sum,
}

// An hour that may have dips.
pub type Storm { pub readonly largest_mm: F64, terms: List<Term> }

// A band's bounds have a lane for each patch, and then a vector with a lane for each square's tail.
const patches_per_square = 4
const tail_vector = 3
const squares_per_band = tail_vector * lanes / patches_per_square
type Bounds = [Lanes; tail_vector + 1]

// Some squares that one core works through together.
type Band {
  squares: List<Square>,
  // Each gauge has two rows, for when its share is positive and negative. Their sum for an hour is
  // negative for every patch that has a dip, and is at least each square's tail.
  bounds: List<Bounds>,
  // The basins that the band touches, and each patch's shares, which go by position in that list.
  basins: List<Int>,
  shares: List<List<Share>>,
}

pub data Part { square: Square, outline: Outline, patches: List<Patch> }

pub type Dips { bands: List<Band>, basin_count: Size, undershoot: F64 }

pub fn Dips.new(take parts: List<Part>, basin_count: Size) -> Dips {
  undershoot = parts.map(part => part.outline.undershoot).max() else 0.0
  var bands =
    parallel.map(parts.chunks(squares_per_band).list(), some_parts => empty_band(some_parts))
  for number, part in take parts { bands[number / squares_per_band].squares.push(part.square) }
  Dips { bands, basin_count, undershoot }
}

// Returns a band that has everything but its squares.
fn empty_band(parts: [Part]) -> Band {
  var bounds = List.filled(2 * parts[0].outline.tails.size, [[F32(0); lanes]; tail_vector + 1])
  var shares = List.filled(tail_vector * lanes, List<Share>()), positions = Map<Int, Int>()
  for number, part in parts {
    for gauge, tail in part.outline.tails {
      bounds[2 * gauge][tail_vector][number] = narrowed(tail)
      bounds[2 * gauge + 1][tail_vector][number] = narrowed(-tail)
    }

    for i, limits in part.outline.limits {
      patch = number * patches_per_square + i
      for gauge, lowest in limits.lowest {
        bounds[2 * gauge][patch / lanes][patch % lanes] = narrowed(lowest)
        bounds[2 * gauge + 1][patch / lanes][patch % lanes] = narrowed(limits.highest[gauge])
      }

      for share in part.patches[i].shares {
        shares[patch].push(Share {
          ..share,
          basin: positions.get_or_insert(share.basin, positions.size),
        })
      }
    }
  }

  Band { squares: [], bounds, basins: positions.keys(), shares }
}

// Returns none if no cell can be below zero. A gauge that wasn't used has to be given what the
// others predict for it, which leaves the map as it would be without that gauge.
pub simd fn Dips.storm(self, readings_mm: [F64]) -> Storm? {
  if readings_mm.is_empty() { return none }
  (lowest, highest) = matrix.extremes(readings_mm, mm => mm)
  if lowest >= @undershoot * (highest - lowest) { return none }
  largest_mm = max(highest, -lowest)
  Storm { largest_mm, terms: terms_of(readings_mm, largest_mm) }
}

// Returns each storm's dip in each basin, which is how far its cells are below zero, added up.
// Reading the tables takes longer than one storm's arithmetic, so it's much faster to pass many.
// That doesn't change any answer.
pub fn Dips.find(self, storms: [Storm]) -> List<List<F64>> {
  if storms.is_empty() { return [] }
  var all = List.filled(storms.size, List.filled(@basin_count, 0.0))
  for number, found in parallel.map(@bands, band => band.find(storms)) {
    basins = @bands[number].basins
    for storm, edit dips in all {
      for position, dip in found.chunk(storm, basins.size) { dips[basins[position]] += dip }
    }
  }

  all
}

// `patches` has a bit for each one that has to be visited.
data Forecast { patches: u64, tails: Lanes }

simd fn Band.forecast(self, storm: Storm) -> Forecast {
  bounds = weighted_sum(@bounds, storm.terms, term => 2 * Int(term.gauge) + Int(term.share < 0.0))
  var patches: u64 = 0, tails = [F32(0); lanes]
  for v in 0..tail_vector {
    patches |= u64(masks.bitmask_x16(j => bounds[v][j] < 0.0)) << (v * lanes)
  }

  for j in 0..lanes { tails[j] = bounds[tail_vector][j] }
  Forecast { patches, tails }
}

// Returns each storm's dip in each of the band's basins. Every storm is taken through one small
// table before the next, so that the table stays in the nearest cache.
simd fn Band.find(self, storms: [Storm]) -> List<F64> {
  forecasts = storms.map(storm => @forecast(storm))
  room = @squares.map(square => square.amount_count()).max() else panic("a band has squares")
  var amounts = List.filled(storms.size * room, F32(0)), counts = List<Size>.filled(storms.size, 0)
  var totals = List.filled(storms.size * @basins.size, [F32(0); lanes])

  for number, square in @squares {
    first = number * patches_per_square
    for storm, forecast in forecasts {
      if (forecast.patches >> first) % (1 << patches_per_square) == 0 { continue }
      counts[storm] =
        square.mix(storms[storm].terms, forecast.tails[number], edit amounts.chunk(storm, room))
    }

    for patch in 0..patches_per_square {
      for storm, forecast in forecasts {
        if (forecast.patches >> (first + patch)) & 1 == 0 { continue }
        depths = square.depths(patch, amounts.chunk(storm, room)[..counts[storm]])
        add_dips(edit totals.chunk(storm, @basins.size), depths, @shares[first + patch])
      }
    }
  }

  var dips = List.filled(totals.size, 0.0)
  for number, storm in storms {
    for i in number * @basins.size..(number + 1) * @basins.size {
      dips[i] = -storm.largest_mm * matrix.row_sum(lanes, j => F64(totals[i][j]))
    }
  }

  dips
}

// Adds a patch's negative depths to the totals of the basins that they're in.
inline fn add_dips(edit totals: [Lanes], depths: Cells, shares: [Share]) {
  var below = [[F32(0); lanes]; patch_vectors]
  for v in 0..patch_vectors {
    for j in 0..lanes {
      below[v][j] = if depths[v][j] < 0.0 { depths[v][j] } else { 0.0 }
    }
  }

  for share in shares {
    var sums = [F32(0); lanes]
    for v in 0..patch_vectors {
      mask = u32(u16.wrap(share.cells >> (v * lanes)))
      for j in 0..lanes {
        sums[j] = if (mask >> j) & 1 != 0 { sums[j] + below[v][j] } else { sums[j] }
      }
    }

    for j in 0..lanes { totals[share.basin][j] += sums[j] }
  }
}
