// Each part is from 0 to 255.
pub data Color { red: F64, green: F64, blue: F64 }
pub Color is vector

// A color that's written as in CSS, such as 0xff8800.
pub fn rgb(hex: Int) -> Color {
  Color { red: F64(hex >> 16), green: F64((hex >> 8) & 0xff), blue: F64(hex & 0xff) }
}

pub fn Color.toward(self, other: Color, share: F64) -> Color {
  self + (other - self) * share.clamp(0.0, 1.0)
}

// How this color looks in a light of another.
pub fn Color.lit_by(self, light: Color) -> Color {
  Color { red: @red * light.red, green: @green * light.green, blue: @blue * light.blue }
    * (1.0 / 255.0)
}

pub fn Color.css(self, opacity: F64 = 1.0) -> Text {
  "rgb({@red.to_fixed(0)} {@green.to_fixed(0)} {@blue.to_fixed(0)} / {opacity.to_fixed(2)})"
}
