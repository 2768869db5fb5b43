// Every way in which the package refuses its input. Gauges, basins and hours count from 0.

pub type Problem = | bad_variogram

Problem is Shown {
  fn text(self) -> Text {
    match self {
      :bad_variogram =>
        "a variogram needs a finite sill and range above 0, and a nugget from 0 to 1"
    }
  }
}
