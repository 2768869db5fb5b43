// Takes gauges out of an hour's readings, for a report's later passes over the record.

part of rainfall

// Returns the readings without those of the hour's suspects that the options leave out. Going by
// the few suspects is much faster than going by `used`.
fn Estimator.used_readings(
  self,
  readings: [F64?],
  hour: Estimate?,
  options: Options,
) -> List<F64?> {
  proved require is_valid_hour(readings, @gauge_count), @could_give(hour)

  claim is_valid_hour(result, @gauge_count)
  claim every gauge, reading in result {
    (reading is none) == (readings[gauge] is none or is_left_out_of(hour, gauge, options))
  }

  estimate = hour else return copy readings
  left_out = estimate.suspects.filter(suspect => options.leaves_out(suspect))
  @silenced(copy readings, left_out.map(suspect => suspect.gauge))
}

fn Estimator.silenced(self, take readings: List<F64?>, gauges: [Int]) -> List<F64?> {
  proved require is_valid_hour(readings, @gauge_count)
  proved require every gauge in gauges { 0 <= gauge < @gauge_count }

  claim is_valid_hour(result, @gauge_count)
  claim every gauge, reading in result {
    identical(reading, if gauges.has(gauge) { none } else { (old readings)[gauge] })
  }

  for gauge in gauges { readings[gauge] = none }

  readings
}

// The rest is for the proofs.

spec fn Estimator.are_for_record(self, estimates: [Estimate?], record: [List<F64?>]) -> Bool {
  estimates.size == record.size
    and (every readings in record { is_valid_hour(readings, @gauge_count) })
    and every hour in estimates { @could_give(hour) }
}

spec fn is_left_out_of(hour: Estimate?, gauge: Int, options: Options) -> Bool {
  hour is some(estimate) and options.leaves_out_gauge(gauge, estimate.suspects)
}
