// A line chart of money over time. The lines are an SVG that stretches, and the dots and labels are
// HTML on top of it, so that they keep their size on any screen.
import locale
import time { Date }
import ../rules/plot { Plot }
import ./words

// How a point is drawn. A `hidden` one only shows under the pointer.
pub type Mark = hidden | dot | sale | shrink

pub data Point { day: Date, value: F64, tip: Text, mark: Mark }
pub data Series { name: Text, points: List<Point> }

fn Series.pairs(self) -> List<(Date, F64)> { @points.map(point => (point.day, point.value)) }

pub view Chart(label: Str, lines: List<Series>) {
  live area = Plot.around(lines.flat_map(line => line.pairs()))

  frame = @area else return

  <figure>
    <Legend lines={lines}/>
    <div class="plot" role="img" aria-label={label}>
      <Axes frame={frame}/>
      <svg viewBox="0 0 100 100" preserveAspectRatio="none">
        // The first line is drawn last, so that it's on top.
        for i, line in lines.reversed() key line.name {
          <polyline
            class="series-{(lines.size - 1 - i) % 5}"
            points={frame.polyline(line.pairs())}
          />
        }
      </svg>
      for i, line in lines key line.name {
        for at, point in line.points key at {
          <span
            class="point series-{i % 5} mark-{point.mark.name}"
            style.left="{frame.x(point.day)}%"
            style.top="{frame.y(point.value)}%"
            data-tip={point.tip}
          ></span>
        }
      }
    </div>
  </figure>
}

view Axes(frame: Plot) {
  for i, value in frame.value_ticks() key i {
    <div class="grid-line" style.top="{frame.y(value)}%"><span>{words.rate(value)}</span></div>
  }
  <div class="days">
    for i, day in frame.day_ticks() key i {
      <span>{locale.date(day, :month_and_day)}" "<small>"{day.year}"</small></span>
    }
  </div>
}

view Legend(lines: List<Series>) {
  live marks = lines.flat_map(line => line.points.map(point => point.mark))

  <figcaption>
    for i, line in lines key line.name {
      <span><i class="swatch series-{i % 5}"></i>{line.name}</span>
    }
    if @marks.has(:sale) { <span><i class="mark-sale"></i>"Sale"</span> }
    if @marks.has(:shrink) { <span><i class="mark-shrink"></i>"Package shrank"</span> }
  </figcaption>
}
