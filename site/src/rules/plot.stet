// The scales of a chart. Both axes start at 0.

pub const width = 400.0
pub const height = 220.0
pub const left = 44.0
pub const right = 380.0
pub const top = 12.0
pub const bottom = 192.0

// `x_margin` is the room at each end of the x axis, in months.
pub data Plot { x_end: F64, y_step: F64, y_steps: Int, x_margin: F64 = 0.0 }

// The y axis ends at the first round number that leaves room for `highest`.
pub fn Plot.new(x_end: F64, highest: F64) -> Plot {
  y_step = round_step(highest / 5.0)
  Plot { x_end, y_step, y_steps: (highest / y_step).ceil().to_int_clamped(low: 1) }
}

// A bar is centered on its month, so the first and the last need half a month beside them.
pub fn Plot.for_bars(heights: [F64]) -> Plot {
  Plot { ..Plot(F64(heights.size - 1), heights.max() else 0.0), x_margin: 0.5 }
}

// The least of 1, 2, 5, 10, 20, 50 and so on that is at least this large.
fn round_step(least: F64) -> F64 {
  var power = 1.0
  loop {
    if [1.0, 2.0, 5.0].first_where(it => it * power >= least) is some(factor) {
      return factor * power
    }

    power *= 10.0
  }
}

pub fn Plot.x(self, value: F64) -> F64 {
  (left + (right - left) * (value + @x_margin) / (@x_end + 2.0 * @x_margin)).round_to(1)
}

pub fn Plot.y(self, value: F64) -> F64 {
  (bottom - (bottom - top) * value / (@y_step * F64(@y_steps))).round_to(1)
}

pub fn Plot.y_ticks(self) -> List<F64> { List.filled_by(@y_steps + 1, step => F64(step) * @y_step) }

// The x axis is in months, so it is marked in steps such as a quarter or a year.
pub fn Plot.x_ticks(self) -> List<Int> {
  end = @x_end.to_int_clamped(low: 0)
  step = [1, 2, 3, 6, 12, 24].first_where(it => it * 5 >= end) else 36
  List.filled_by(end / step + 1, tick => tick * step)
}

pub fn Plot.point(self, month: Int, value: F64) -> Text { "{@x(F64(month))},{@y(value)}" }

// The points of an SVG line through one value for each month, starting at month `from`.
pub fn Plot.points(self, values: [F64], from: Int = 0) -> Text {
  List.filled_by(values.size, at => @point(from + at, values[at])).join(" ")
}
