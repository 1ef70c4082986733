// Each rider has the color of their hour, from a cool morning to a hot afternoon.
const colors: List<Literal> = [
  "#6cb8ff", "#55d4f0", "#52e6c5", "#86ec8b", "#c8ee62",
  "#ffe14d", "#ffb640", "#ff8a4c", "#ff9fd0", "#ff4f7b",
]

pub fn color_of(position: Size) -> Literal { colors[position] }
