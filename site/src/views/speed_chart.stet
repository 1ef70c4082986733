// Each rider's speed along the course, which shows the day getting faster.
import ../picture/hours { color_of }
import ../rules/day { Day }
import ../rules/point { Point }
import ../rules/report { kilometers_an_hour }
import ../rules/run { Run }
import ../state/replay
import ../state/viewing
import ./rider_key { RiderKey }

// The plot's size, and the km/h between its grid lines.
const width = 380.0
const height = 270.0
const grid_step = 20

type Axes { meters: F64, top_speed: Int }

pub view SpeedChart() {
  if replay.recording is some(shown) and not replay.ended.is_empty() {
    <Chart day={shown.day}/>
  } else {
    <p class="empty">"Each rider's speed will be drawn here when their run ends."</p>
  }
}

view Chart(day: Day) {
  live axes = axes_for(day)

  <svg viewBox="-30 -26 420 328" role="img" aria-label="Each rider's speed along the course">
    <text x="-28" y="-13">"km/h"</text>
    for speed in 0..=@axes.top_speed by grid_step {
      y = @axes.y(F64(speed))
      <line class="grid" x2={width} y1={y} y2={y}/>
      <text class="speed" x="-7" y={y + 4.0} text-anchor="end">"{speed}"</text>
    }
    for bend in 0..day.track.bend_count {
      x = @axes.x(F64(day.track.meter_of_bend(bend)))
      <line class="grid" x1={x} x2={x} y2={height + 4.0}/>
      <text class="bend" x={x} y={height + 17.0} text-anchor="middle">"{bend + 1}"</text>
    }
    <text y={height + 30.0}>"Gate"</text>
    <text x={width / 2.0} y={height + 30.0} text-anchor="middle">"Bends"</text>
    <text x={width} y={height + 30.0} text-anchor="end">
      "Finish, {@axes.meters.to_fixed(0)} m"
    </text>
    for position in replay.ended {
      <Curve run={day.runs[position]} position={position} axes={@axes}/>
    }
  </svg>
  <RiderKey positions={replay.ended}/>
}

view Curve(run: Run, position: Int, axes: Axes) {
  live end = axes.spot(run, run.trail.size - 1)
  live is_dimmed =
    viewing.spotlight is some(other) and other != position and replay.ended.has(other)

  <g class="curve" class.dimmed={@is_dimmed} stroke={color_of(position)}>
    <polyline points={axes.points(run)}/>
    if run.outcome != :finished {
      <path class="mishap" d="M {@end.x} {@end.y} m -4 -4 l 8 8 m 0 -8 l -8 8"/>
    }
  </g>
}

fn axes_for(day: Day) -> Axes {
  fastest = day.runs.map(run => kilometers_an_hour(run.top_speed())).max() else 0
  Axes { meters: day.track.length(), top_speed: (fastest / grid_step + 1) * grid_step }
}

fn Axes.x(self, along: F64) -> F64 { (width * along / @meters).round_to(1) }

fn Axes.y(self, kilometers_an_hour: F64) -> F64 {
  (height * (1.0 - kilometers_an_hour / F64(@top_speed))).round_to(1)
}

fn Axes.spot(self, run: Run, tick: Size) -> Point {
  Point { x: @x(run.trail[tick].along), y: @y(3.6 * run.trail[tick].speed) }
}

fn Axes.points(self, run: Run) -> Text {
  last = run.trail.size - 1
  spots = List.filled_by(last / 6 + 2, i => @spot(run, min(6 * i, last)))
  spots.map(spot => "{spot.x},{spot.y}").join(" ")
}
