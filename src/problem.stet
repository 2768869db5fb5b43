// Every way in which the package refuses its input. Gauges, basins, hours and a duration's place in
// its list count from 0.

pub type Problem =
  | no_gauges
  | bad_gauge(Int)
  | too_little_to_learn
  | bad_variogram
  | bad_cell_size
  | bad_outline(Int)
  | basin_has_no_cells(Int)
  | too_many_cells
  | bad_threshold
  | wrong_reading_count(hour: Int)
  | bad_reading(hour: Int, gauge: Int)
  | all_above_ceiling(hour: Int, gauge: Int)
  | bad_duration(place: Int)

Problem is Shown {
  fn text(self) -> Text {
    match self {
      :no_gauges => "there are no gauges"
      :bad_gauge(gauge) => "gauge {gauge} isn't on Earth: its place has to be in kilometers"
      :too_little_to_learn => "learning needs uneven rain at three or more gauges that are apart"
      :bad_variogram =>
        "a variogram needs a finite sill and range above 0, and a nugget from 0 to 1"
      :bad_cell_size => "cell_km has to be finite and above 0"
      :bad_outline(basin) =>
        "basin {basin} needs a ring, with three or more corners in each, and all of them on Earth"
      :basin_has_no_cells(basin) => "basin {basin} covers no cell's center: try a smaller cell_km"
      :too_many_cells =>
        "the map, or the box around a basin, has more than max_cells cells: raise that or cell_km"
      :bad_threshold => "a threshold, or the ceiling, has to be above 0, and clog_share at most 1"
      :wrong_reading_count(hour) => "hour {hour} needs one reading, or none, for each gauge"
      :bad_reading(hour, gauge) =>
        "gauge {gauge}'s reading in hour {hour} isn't a depth: use none for a missing one"
      :all_above_ceiling(hour, gauge) =>
        "every reading in hour {hour} is above the ceiling, starting with gauge {gauge}'s"
      :bad_duration(place) => "the duration at place {place} in the list is under 1 hour"
    }
  }
}
