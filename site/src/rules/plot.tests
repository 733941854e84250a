import ./examples { days_ago, today }

fn around(points: [(Date, F64)]) -> Plot { Plot.around(points) else panic("there are points") }

test "points are placed by their days, between round amounts" {
  points = [(days_ago(30), 12.0), (days_ago(24), 45.0), (today, 20.0)]
  expect around(points).value_ticks() == [10.0, 20.0, 30.0, 40.0, 50.0]
  expect around(points).polyline(points) == "0,95 20,12.5 100,75"
  expect around(points).day_ticks() == [30, 20, 10, 0].map(days_ago)
}

test "a single price is drawn in the middle" {
  expect around([(today, 100.0)]).polyline([(today, 100.0)]) == "50,50"
  expect around([(today, 100.0)]).day_ticks() == [today]
}

test "every point is on the chart" (first: u32, rest: List<(u16, u32)>) {
  var points = rest.map(((ago, cents)) => (days_ago(ago), F64(cents) / 100.0))
  points.push((today, F64(first) / 100.0))
  chart = around(points)
  expect points.all(
    ((day, value)) => 0.0 <= chart.x(day) <= 100.0 and 0.0 <= chart.y(value) <= 100.0
  )
}
