import random { Rng }

type Count = Int where 1 <= it <= 20

fn scatter(edit rng: Rng, count: Size) -> List<Point> {
  List.filled_by(count, _ => Point { x_km: 100.0 * rng.float(), y_km: 100.0 * rng.float() })
}

// Hours whose true variogram has a sill of 4, a range of 10 km and a nugget of 0.2. The gauges are
// 2 km apart on a line, where each one's rain is a fixed share of the last one's, plus a new part.
fn known_rain(
  edit rng: Rng,
  gauge_count: Size,
  hour_count: Size,
) -> (List<Point>, List<List<F64?>>) {
  kept = F64.exp(-2.0 / 10.0)
  hours = List.filled_by(hour_count, _ => {
    var rain = rng.normal()
    List<F64?>.filled_by(gauge_count, _ => {
      rain = kept * rain + (1.0 - kept * kept).sqrt() * rng.normal()
      30.0 + F64.sqrt(3.2) * rain + F64.sqrt(0.8) * rng.normal()
    })
  })

  (List.filled_by(gauge_count, gauge => Point { x_km: 2.0 * F64(gauge), y_km: 0.0 }), hours)
}

fn is_the_known_one(model: Variogram, nugget_slack: F64 = 0.05) -> Bool {
  model.sill_mm2.is_near(4.0, 0.5)
    and model.range_km.is_near(10.0, 2.0)
    and model.nugget.is_near(0.2, nugget_slack)
}

test "a known variogram is learned, whatever else is in the record" {
  var rng = random.new(1)
  (gauges, clean) = known_rain(edit rng, 100, 200)
  expect is_the_known_one(learn(gauges, clean))

  // Read as zeros, these gaps would make the sill over 40 times as large.
  gappy = clean.map(hour => hour.map(mm => if rng.chance(0.3) { none } else { mm }))
  expect is_the_known_one(learn(gauges, gappy))

  garbled = List<F64?>.filled_by(100, _ => 9999.0 * rng.float())
  odd = clean + [garbled, List<F64?>.filled(100, 0.0), List<F64?>.filled(100, none)]
  for ceiling_mm in [500.0, F64.infinity()] {
    expect is_the_known_one(learn(gauges, odd, ceiling_mm))
  }

  // The ceiling catches neither of these.
  for (mm, ceiling_mm) in [(499.0, 500.0), (9999.0, F64.infinity())] {
    var stuck = copy clean
    for edit hour in stuck { hour[50] = mm }
    expect is_the_known_one(learn(gauges, stuck, ceiling_mm), nugget_slack: 0.06)
  }
}

// Scales an hour the plain way, and returns it with the number of wet gauges.
fn plainly_scaled(readings: [F64?]) -> (List<F64?>, F64)? {
  depths = readings.filter_map(reading => reading).sorted_by(mm => mm)
  cap = try depths.get(depths.size - 1 - (depths.size + 90) / 100)
  if cap - depths[0] <= 1.000001 { return none }

  capped = depths.map(mm => min(mm, cap))
  mean = capped.sum() / F64(capped.size)
  deviation = (capped.sum(mm => (mm - mean).powi(2)) / F64(capped.size)).sqrt()
  values = readings.map(reading => reading.map(mm => (min(mm, cap) - mean) / deviation))
  (values, F64(depths.count(mm => mm > 0.0)))
}

test "each pair's semivariance matches a plain loop over the hours" (seed: u32, count: Count) {
  expect_plain_pairs(seed, count, 5)
}

test "semivariances match a plain loop for a record in several parts, and for many gauges" {
  expect_plain_pairs(1, 12, 3000)
  expect_plain_pairs(1, 215, 7)
}

fn expect_plain_pairs(seed: u32, count: Size, hour_count: Size) {
  var rng = random.new(seed)
  gauges = scatter(edit rng, count)
  missing_shares = gauges.map(_ => [0.0, 0.4, 0.4, 0.9][rng.below(4)])
  record = List.filled_by(hour_count, _ => List<F64?>.filled_by(count, gauge => {
    if rng.chance(missing_shares[gauge]) { none } else { 0.25 * F64(rng.below(2 * count)) }
  }))

  hours = record.filter_map(readings => plainly_scaled(readings))
  var expected = List<Lag>()
  for a in 0..count {
    for b in a + 1..count {
      var total = 0.0, weight = 0.0
      for (values, wet_count) in hours {
        (some(x), some(y)) = (values[a], values[b]) else continue
        total += wet_count * (x - y) * (x - y) / 2.0
        weight += wet_count
      }

      if weight > 0.0 {
        expected.push(Lag {
          distance_km: gauges[a].distance_km(gauges[b]),
          semivariance: total / weight,
          weight,
        })
      }
    }
  }

  found = pairs(gauges, add_up(record, count, usual_ceiling_mm))
  expect found.size == expected.size
  for i, lag in expected.sorted_by(pair => pair.distance_km) {
    expect found[i].distance_km == lag.distance_km and found[i].weight.is_near(lag.weight, 1e-12)
    expect found[i].semivariance.is_near(lag.semivariance, 1e-12)
  }
}

test "any record gives a variogram, or says that it's too little" (
  record: List<[u8?; 5]>,
  sites: [u8; 5],
) {
  gauges = sites.map(site => Point { x_km: F64(site), y_km: 0.0 })
  model = learn(
    gauges,
    record.map(hour => hour.map(tips => tips.map(n => 0.25 * F64(n)))),
  ) catch problem {
    expect problem == :too_little_to_learn
    return
  }

  expect model.sill_mm2 > 0.0 and model.range_km > 0.0 and 0.001 <= model.nugget <= 1.0
}

test "nothing is learned from even rain, two gauges or one site" {
  var rng = random.new(1)
  gauges = scatter(edit rng, 4)
  expect learn(gauges, []) fails :too_little_to_learn
  expect learn(gauges, [[0.0, 0.0, 0.0, 0.0], [0.1, 0.1, none, 0.1]]) fails :too_little_to_learn
  expect learn(gauges, [[1.0, each(2.0, 9.0), none, none]]) fails :too_little_to_learn
  expect learn(List.filled(4, gauges[0]), [[1.0, 2.0, 3.0, 4.0]]) fails :too_little_to_learn
}

fn on_a_line(kms: [F64]) -> List<Point> { kms.map(x_km => Point { x_km, y_km: 0.0 }) }

// They differ by no more than rounding could explain.
fn are_alike(a: Variogram, b: Variogram) -> Bool {
  (a.sill_mm2 / b.sill_mm2).is_near(1.0, 1e-6)
    and (a.range_km / b.range_km).is_near(1.0, 1e-6)
    and (a.nugget / b.nugget).is_near(1.0, 1e-6)
}

test "silent gauges don't choose between two hours that tie for the middle" {
  gauges = on_a_line([0.0, 1.0, 4.0, 9.0, 16.0, 25.0])
  record: List<List<F64?>> = List.filled(4, [1.0, 2.0, 3.0, 4.0, none, none])
    + List.filled(4, [10.0, 20.0, 30.0, 40.0, none, none])
  expect are_alike(learn(gauges, record), learn(gauges[..4], record.map(hour => copy hour[..4])))
}

test "a silent gauge doesn't choose between two curves that fit equally well" {
  expect are_alike(
    learn(on_a_line([2.0, 30.0, 9.0, 11.0, 27.0, 28.0]), [[1.0, none, 4.0, 7.0, 0.0, 7.0]]),
    learn(on_a_line([2.0, 9.0, 11.0, 27.0, 28.0]), [[1.0, 4.0, 7.0, 0.0, 7.0]]),
  )
}

data History { gauges: List<Point>, record: List<List<F64?>>, ceiling_mm: F64 = usual_ceiling_mm }

fn History.lesson(self) -> Variogram { learn(@gauges, @record, @ceiling_mm) }

// Few hours, coarse readings and gauges on a lattice make ties of every kind common.
fn any_history(edit rng: Rng, count: Size) -> History {
  gauges = if rng.chance(0.5) {
    scatter(edit rng, count)
  } else {
    List.filled_by(count, _ => Point { x_km: F64(rng.below(5)), y_km: F64(rng.below(5)) })
  }

  (missing_share, least_tips) = ([0.0, 0.2][rng.below(2)], rng.below(2))
  record = List.filled_by(rng.between(1, 10), _ => List<F64?>.filled_by(count, _ => {
    if rng.chance(missing_share) { none } else { 0.25 * F64(rng.between(least_tips, 9)) }
  }))

  History { gauges, record }
}

fn expect_same_lesson(a: History, b: History, are_same: fn(Variogram, Variogram) -> Bool) {
  model = a.lesson() catch _ {
    expect b.lesson() fails :too_little_to_learn
    return
  }

  expect are_same(b.lesson(), model)
}

test "learning goes as if gauges that never reported had never been installed" (
  seed: u32,
  count: Count,
) {
  var rng = random.new(seed)
  history = any_history(edit rng, count)
  var wider = copy history
  for place in scatter(edit rng, 4) {
    gauge = rng.below(wider.gauges.size + 1)
    wider.gauges.insert(gauge, place)
    for edit readings in wider.record { readings.insert(gauge, none) }
    expect_same_lesson(history, wider, are_alike)
  }
}

test "learning goes as if readings above the ceiling were missing" (seed: u32, count: Count) {
  var rng = random.new(seed)
  History { gauges, record, .. } = any_history(edit rng, count)

  // The low ceiling is equal to the record's highest readings.
  ceiling_mm = [2.25, 500.0][rng.below(2)]
  var stuck = copy record, silenced = copy record
  for hour in 0..record.size {
    share = [0.0, 0.1, 0.5, 1.0][rng.below(4)]
    for gauge in 0..count {
      if not rng.chance(share) { continue }
      stuck[hour][gauge] = [F64.from_bits(ceiling_mm.bits() + 1), 9999.0, 1e100][rng.below(3)]
      silenced[hour][gauge] = none
    }
  }

  model = learn(gauges, silenced, F64.infinity()) catch _ {
    expect learn(gauges, stuck, ceiling_mm) fails :too_little_to_learn
    return
  }

  expect learn(gauges, stuck, ceiling_mm) == model
}

// Dry weather, drizzle or steady rain that varies by 1 mm at most, but for gauges that are stuck.
fn any_calm_hour(edit rng: Rng, count: Size) -> List<F64?> {
  (least_mm, tip_mm) = ([0.0, 0.2, 7.3][rng.below(3)], [0.0, 1e-15, 0.25][rng.below(3)])
  var readings = List<F64?>.filled_by(count, _ => match rng.below(10) {
    0 => none
    1 => 9999.0
    else => least_mm + tip_mm * F64(rng.between(0, 4))
  })

  // With ten readings under the ceiling, the highest is capped.
  if readings.count(reading => reading is some(mm) and mm < 500.0) >= 10 and rng.chance(0.5) {
    readings[rng.below(count)] = 99.9
  }

  readings
}

test "calm hours have no say in what's learned, however many there are" (seed: u32, count: Count) {
  var rng = random.new(seed)
  history = any_history(edit rng, count)
  var longer = copy history

  // The last of these makes a record of several parts.
  for added in [1, 30, 800] {
    for _ in 0..added {
      longer.record.insert(rng.below(longer.record.size + 1), any_calm_hour(edit rng, count))
    }

    expect_same_lesson(history, longer, are_alike)
  }
}

// Gauge i of the result is gauge `order[i]` of the history.
fn History.reordered(self, order: [Int]) -> History {
  History {
    ..self,
    gauges: order.map(gauge => @gauges[gauge]),
    record: @record.map(readings => order.map(gauge => readings[gauge])),
  }
}

fn expect_same_lesson_in_every_order(history: History) {
  var orders: List<List<Int>> = [[]]
  for gauge in 0..history.gauges.size {
    orders = orders.flat_map(order => {
      List.filled_by(gauge + 1, at => order[..at] + [gauge] + order[at..])
    })
  }

  expect history.lesson() succeeds
  for order in orders {
    expect_same_lesson(history, history.reordered(order), (a, b) => a == b)
  }
}

test "six gauges in a row learn the same in all 720 orders" {
  gauges = on_a_line([0.0, 1.0, 2.0, 3.0, 4.0, 5.0])
  expect_same_lesson_in_every_order(History { gauges, record: [[9.0, 4.0, 2.0, 0.0, 8.0, 0.0]] })
}

// Learning skips an hour that varies by under 1 mm. This takes even a reading's last bit above
// that, and since it's a power of two, it changes none of the bits.
fn History.magnified(self) -> History {
  factor = F64.ldexp(1.0, 60)
  History {
    gauges: @gauges,
    record: @record.map(readings => readings.map(reading => reading.map(mm => factor * mm))),
    ceiling_mm: factor * @ceiling_mm,
  }
}

test "gauges whose readings differ only in their last bits learn the same in every order" {
  // No two pairs are as far apart. Each hour's depth is the rise in a logger's running total.
  gauges = on_a_line([0.0, 1.0, 4.0, 9.0, 15.0])
  readings: List<F64?> = [0.1, 0.2, 0.3, 0.4, 0.5].map(total => some(total + 0.2 - total))

  // Learning from that hour alone shows that it isn't skipped.
  others: List<List<F64?>> = each([], [[1.0, 2.0, 4.0, 3.0, 6.0]])
  expect_same_lesson_in_every_order(History { gauges, record: others + [readings] }.magnified())
}

// Some hours are even but for their last bits, and some readings are above the ceiling. Learning
// skips the even hours until they're magnified, so this tries both.
fn expect_order_is_ignored(seed: u32, count: Size) {
  var rng = random.new(seed)
  var history = any_history(edit rng, count)
  for edit readings in history.record {
    if rng.chance(0.2) {
      readings = readings.map(reading => reading.map(mm => mm + 0.2 - mm))
    }

    if rng.chance(0.2) { readings[rng.below(count)] = 9999.0 }
  }

  var order = List.filled_by(count, gauge => gauge)
  for _ in 0..4 {
    rng.shuffle(edit order)
    for tried in [history, history.magnified()] {
      expect_same_lesson(tried, tried.reordered(order), (a, b) => a == b)
    }
  }
}

test "the same gauges learn the same in any order" (seed: u32, count: Count) {
  expect_order_is_ignored(seed, count)
}

test "300 gauges learn the same in any order" { expect_order_is_ignored(u32(each(0..4)), 300) }
