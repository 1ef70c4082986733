// All of the picture that doesn't depend on the course.
import ../rules/volcano { Volcano }
import ./camera { Camera }
import ./color { Color, rgb }
import ./cone
import ./light { Light }
import ./shapes { Pen }
import ./sky

pub fn draw(pen: Pen, volcano: Volcano, light: Light) {
  sky.draw(pen, light)
  cone.draw(pen, Camera(volcano.hill()), light, cinders_of(volcano))
}

fn cinders_of(volcano: Volcano) -> Color {
  match volcano {
    :ember => rgb(0xc4684a)
    :step => rgb(0xc79a62)
    :smoky => rgb(0x8f8088)
  }
}
