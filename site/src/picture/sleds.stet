// The riders who are on their way down.
import browser
import ../rules/braking { blocks_the_view }
import ../rules/point { Point }
import ../rules/run { Run }
import ../rules/sled { ticks_per_second }
import ../rules/track { Track }
import ./camera { Camera }
import ./labels { draw_tag }
import ./ribbon { edge }
import ./shapes { Pen, at_angle, disc, line, oval, polygon, scatter }
import ./trails { resting_spot }

const tumble_ticks = ticks_per_second

pub fn draw(pen: Pen, camera: Camera, track: Track, run: Run, tick: Size, color: Str) {
  sled = run.trail[tick]
  spot = camera.project(sled.place)
  heading = camera.project(track.place_at(sled.along + 1.0, sled.offset)) - spot

  draw_gaze(pen, camera, track, run, tick)
  draw_dust(pen, camera, run, tick)
  draw_rider(pen, spot, heading, F64(run.rider.weight), color)
  side = if sled.place.x < 0.0 { -1.0 } else { 1.0 }
  note = if sled.is_skidding { " skids" } else if is_dabbing(run, tick) { " brakes" } else { "" }
  draw_tag(pen, "{run.rider.name}{note}", spot + Point { x: 42.0 * side, y: -6.0 }, side, color)
}

// Riders brake in quick dabs. Showing each one would flicker, so a dab counts for a moment after.
fn is_dabbing(run: Run, tick: Size) -> Bool {
  run.trail[max(tick - 12, 0)..=tick].any(sled => sled.is_braking)
}

// A rider who has just spilled rolls to their resting spot in a cloud of dust.
pub fn draw_tumble(pen: Pen, camera: Camera, track: Track, run: Run, ticks_since: Int, color: Str) {
  if run.outcome is not :spilled(_) or ticks_since >= tumble_ticks { return }
  age = F64(ticks_since) / F64(tumble_ticks)
  (from, to) = (camera.project(run.last().place), resting_spot(camera, track, run))
  dust = "rgb(240 215 190 / {(0.55 * (1.0 - age)).to_fixed(2)})"
  for puff in 0..9 {
    disc(
      pen,
      from.toward(to, age) + at_angle(0.7 * F64(puff), 30.0 * age * scatter(puff)),
      5.0 + 12.0 * age,
      dust,
    )
  }

  spot = from.toward(to, age) - Point { y: 110.0 * age * (1.0 - age) }
  pen.save()
  pen.translate(spot.x, spot.y)
  pen.rotate(9.0 * age)
  draw_rider(pen, Point {}, to - from + Point { y: 1.0 }, F64(run.rider.weight), color)
  pen.restore()
}

// Lights up as much of the course as the rider can see, in red while they brake for it.
fn draw_gaze(pen: Pen, camera: Camera, track: Track, run: Run, tick: Size) {
  sled = run.trail[tick]
  here = track.meter_at(sled.along)
  tint = if is_dabbing(run, tick) { "255 70 70" } else { "255 244 220" }
  for meters in 1..=min(run.rider.sight, track.curves.size - 1 - here) {
    if blocks_the_view(meters, track.curves[here + meters]) { break }
    (near, far) = (track.stations[here + meters - 1], track.stations[here + meters])
    opacity = 0.3 - 0.24 * F64(meters) / F64(run.rider.sight)
    corners = edge(camera, [near, far], -1.0) + edge(camera, [far, near], 1.0)
    polygon(pen, corners, "rgb({tint} / {opacity.to_fixed(3)})")
  }
}

// Dust hangs where the sled has just been, and there's more where it braked or skidded.
fn draw_dust(pen: Pen, camera: Camera, run: Run, tick: Size) {
  for earlier in max(tick - 30, 0) / 2 * 2..tick by 2 {
    then = run.trail[earlier]
    age = min(F64(tick - earlier) / 30.0, 1.0)
    size = if then.is_braking or then.is_skidding { 11.0 } else { 0.35 * then.speed }
    drift = at_angle(7.0 * scatter(earlier), 1.3 * size * age)
    color = "rgb(232 205 180 / {(0.4 * (1.0 - age)).to_fixed(2)})"
    disc(pen, camera.project(then.place) + drift, size * (0.3 + age), color)
  }
}

fn draw_rider(pen: Pen, spot: Point, heading: Point, weight: F64, color: Str) {
  pen.save()
  pen.translate(spot.x, spot.y)
  pen.scale(0.95 + weight / 200.0, 0.95 + weight / 200.0)

  forward = heading.unit()
  oval(pen, Point { y: 3.0 }, 11.0, 7.0, "rgb(0 0 0 / 0.3)")
  for side in [-4.5, 4.5] {
    runner = forward.sideways() * side
    line(pen, [runner - forward * 9.0, runner + forward * 11.0], "#f6e9d7", 2.0)
  }

  line(pen, [forward * -4.0, forward * 5.0], "#a5622f", 9.0)
  line(pen, [Point { y: -1.0 }, forward * 6.0], "#241d2b", 5.0)
  line(pen, [forward * -1.5, forward * -2.5 + Point { y: -7.0 }], color, 9.0)
  head = forward * -1.5 + Point { y: -13.0 }
  disc(pen, head, 4.6, "#ffffff")
  disc(pen, head + forward * 2.0, 2.5, "#241d2b")
  pen.restore()
}
