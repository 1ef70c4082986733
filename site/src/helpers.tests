import test_tabs { BrowserTab, TestColor, css, open_tab }
import ./picture/camera { Camera, picture_width }
import ./rules/point { Point }
import ./rules/volcano { Volcano }

pub fn open_game() -> BrowserTab {
  tab = open_tab("/")
  tab.set_frame_rate(10)
  tab
}

// Where a place on the hill is on the screen, in pixels from the picture's corner.
pub fn pixel_of(tab: BrowserTab, place: Point, volcano: Volcano = :ember) -> Point {
  Camera(volcano.hill()).project(place) * (tab.bounding_box(css(".slope")).width / picture_width)
}

pub fn color_on(tab: BrowserTab, layer: Str, place: Point, volcano: Volcano = :ember) -> TestColor {
  pixel = pixel_of(tab, place, volcano: volcano)
  tab.color_at(css("#{layer}"), pixel.x, pixel.y)
}

// Moves a slider and lets go of it.
pub fn slide(tab: BrowserTab, label: Str, to: Int) {
  tab.type(label, "{to}")
  tab.press("enter")
}

// The selected bend's width and tilt.
pub fn shape(tab: BrowserTab) -> List<Text> { tab.texts(css(".sliders output")) }
