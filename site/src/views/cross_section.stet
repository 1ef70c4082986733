// A slice through a bend, with a sled on it for scale.
import ../rules/course { Bend }

const units_per_meter = 6.0

pub view CrossSection(bend: Bend, is_outside_on_left: Bool) {
  live degrees = if is_outside_on_left { bend.tilt } else { -bend.tilt }
  live half = F64(bend.width) * units_per_meter / 2.0
  live across = @half * F64(@degrees).to_radians().cos()
  live down = @half * F64(@degrees).to_radians().sin()

  <svg
    class="cross-section"
    viewBox="-58 -34 116 68"
    role="img"
    aria-label="The bend from the front"
  >
    <rect x="-58" y="-34" width="116" height="68" rx="8" fill="#2c3a52"/>
    <path d="M -58 34 V {-@down} H {-@across} L {@across} {@down} H 58 V 34 Z" fill="#9c503a"/>
    <g transform="rotate({@degrees})">
      <line x1={-@half} x2={@half} stroke="#f6e9d7" stroke-width="3" stroke-linecap="round"/>
      <rect x="-5" y="-5" width="10" height="3" rx="1" fill="#ff9a52"/>
      <rect x="-3" y="-12" width="6" height="7" rx="2" fill="#35c9c2"/>
      <circle cy="-15" r="2.8" fill="#f6e9d7"/>
    </g>
  </svg>
}
