// Where days and amounts fall on a chart, in percent from its top left corner.
import time { Date, days_between }

// The amounts run from `low` to `high`, with a grid line at each `step`.
pub type Plot { pub readonly first: Date, pub readonly last: Date, low: F64, high: F64, step: F64 }

// Returns none if there are no points.
pub fn Plot.around(points: [(Date, F64)]) -> Plot? {
  (days, values) = (points.map(point => point.0), points.map(point => point.1))
  (least, most) = (try values.min(), try values.max())

  // A flat line still needs some room around it, even if it's at zero.
  margin = if most == 0.0 { 0.01 } else { max((most - least) * 0.05, most * 0.02) }
  step = round_step((most - least + 2.0 * margin) / 5.0)
  Plot {
    first: try days.min(),
    last: try days.max(),
    low: (max(least - margin, 0.0) / step).floor() * step,
    high: ((most + margin) / step).ceil() * step,
    step,
  }
}

// Rounds up to 1, 2 or 5 times a power of ten.
fn round_step(rough: F64) -> F64 {
  power = F64(10).pow(rough.log10().floor())
  power * ([1.0, 2.0, 5.0].first_where(factor => factor * power >= rough) else 10.0)
}

fn to_percent(fraction: F64) -> F64 { (fraction * 1000.0).round() / 10.0 }

pub fn Plot.days(self) -> Int { days_between(@first, @last) }

pub fn Plot.x(self, day: Date) -> F64 {
  if @days() == 0 { 50.0 } else { to_percent(F64(days_between(@first, day)) / F64(@days())) }
}

pub fn Plot.y(self, value: F64) -> F64 { to_percent((@high - value) / (@high - @low)) }

// Returns the points as an SVG polyline takes them.
pub fn Plot.polyline(self, points: [(Date, F64)]) -> Text {
  points.map(((day, value)) => "{@x(day)},{@y(value)}").join(" ")
}

pub fn Plot.value_ticks(self) -> List<F64> {
  count = ((@high - @low) / @step).round().to_int_clamped(1, 10)
  List.filled_by(count + 1, i => @low + F64(i) * @step)
}

// Returns up to four evenly spaced days, which is as many as fit on a phone.
pub fn Plot.day_ticks(self) -> List<Date> {
  gaps = @days().clamp(0, 3)
  if gaps == 0 { return [@first] }
  List.filled_by(
    gaps + 1,
    i => @first.plus_days(@days() * i / gaps) else panic("it's between two dates"),
  )
}
