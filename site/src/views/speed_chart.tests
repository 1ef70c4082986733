import test_tabs { css }
import ../helpers { open_game, slide }

with test_tabs

fn numbers_in(text: Str) -> List<F64> { text.words().list().filter_map(word => word.to_float()) }

test "the chart is empty until a run ends" {
  tab = open_game()
  tab.click("Speeds")
  expect tab.has_text(css(".empty"), "when their run ends") and tab.count(css(".curve")) == 0
}

test "the chart has each rider's speed, and a cross where each one spilled" {
  tab = open_game()
  tab.click("Skip to sunset")
  tab.click("Speeds")
  expect tab.texts(css("text.speed")) == ["0", "20", "40", "60"]
  expect tab.texts(css("text.bend")) == ["1", "2", "3", "4"]
  expect tab.count(css(".curve")) == 10 and tab.count(css(".curve .mishap")) == 4

  // Everyone starts at 3 m/s, which is 10.8 of the 60 km/h.
  expect (tab.attribute(css(".curve:first-of-type polyline"), "points") else "").starts_with(
    "0,221.4 "
  )

  // Bruno spills 74 m into the 192, at 56 km/h.
  cross = numbers_in(tab.attribute(css(".curve:last-of-type .mishap"), "d") else "")
  expect cross[0].is_near(146.5, 1.0) and cross[1].is_near(18.0, 2.3)
}

test "picking out a rider dims the other lines, and a changed course marks the chart as old" {
  tab = open_game()
  tab.click("Skip to sunset")
  tab.click("Speeds")
  tab.click("Bruno")
  expect tab.count(css(".dimmed")) == 9 and not tab.is_visible("Before your change")
  slide(tab, "Width", 12)
  expect tab.is_visible("Before your change")
}
