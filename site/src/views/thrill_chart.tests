import test_tabs { BrowserTab, css, role }
import ../helpers {
  at_sunset, nearly_won, open_game, shape, slide, sixteen_bends, turn_back_to_noon,
}

with test_tabs

fn thrill_tab(code: Str) -> BrowserTab {
  tab = at_sunset(code)
  tab.click(role(:tab, "Thrill"))
  tab
}

fn shares(tab: BrowserTab) -> Text { tab.texts(css(".share")).join(" ") }

fn total(tab: BrowserTab) -> Text { tab.texts(css(".total")).join("") }

const opening = "ember_11.44.8.24_-15.72.8.18_19.102.7.6_-12.130.7.6"

test "the Thrill tab has Bruno's shares as bars and numbers, and his total against the goal" {
  set_time_limit(120s)
  tab = thrill_tab(nearly_won)
  expect tab.texts(role(:tab)) == ["Riders", "Speeds", "Thrill"]
  expect shares(tab) == "13 28 16 10" and total(tab) == "Bruno's total: 67 of 70"

  widths = tab.bounding_boxes(css(".fill")).map(box => box.width)
  for bend, share in [13.0, 28.0, 16.0, 10.0] {
    expect (widths[bend] / widths[1]).is_near(share / 28.0, 0.01)
  }
}

test "it's about the rider who's picked out, there or in the table" {
  set_time_limit(120s)
  tab = thrill_tab(opening)
  expect shares(tab) == "13 18 0 0" and total(tab) == "Bruno's total: 31 of 70"
  tab.click("Yuki")
  expect shares(tab) == "9 13 7 0" and total(tab) == "Yuki's total: 29"
  tab.click("Riders")
  tab.click("Pick out Pip")
  tab.click(role(:tab, "Thrill"))
  expect shares(tab) == "0 0 0 0" and total(tab) == "Pip's total: 0"
  tab.click("Pip")
  expect shares(tab) == "13 18 0 0"
}

test "a run has no shares until it's over" {
  set_time_limit(120s)
  tab = open_game()
  tab.click(role(:tab, "Thrill"))
  expect tab.has_text(css(".empty"), "Bruno's thrill will be shown here")
  tab.click("Skip to sunset")
  turn_back_to_noon(tab)
  expect shares(tab) == "" and total(tab) == "" and tab.count(css(".empty")) == 1
  tab.click("Pip")
  expect total(tab) == ""
  tab.click("Skip to sunset")
  expect shares(tab) == "0 0 0 0"
}

test "a bar selects its bend, unless the day is old" {
  set_time_limit(120s)
  tab = thrill_tab(nearly_won)
  tab.click("Bend 3: 16 thrill")
  expect shape(tab) == ["7 m", "19°"]
  slide(tab, "Tilt", 20)
  expect tab.is_visible("Before your change") and shares(tab) == "13 28 16 10"
  expect tab.is_disabled("Bend 2: 28 thrill")
  tab.click("Undo")
  tab.press_in("Bend 2: 28 thrill", "enter")
  expect shape(tab) == ["8 m", "29°"]
}

test "a course with no bends has no bars, and a new bend has nothing to be compared with" {
  set_time_limit(120s)
  tab = thrill_tab("ember")
  expect tab.count(css(".fill")) == 0 and total(tab) == "Bruno's total: 0 of 70"
  tab.click("Add a bend")
  tab.click("Skip to sunset")
  expect shares(tab) == "0"
}

// Narrows the first bend of `nearly_won`, and sends the riders.
fn narrow_and_send(tab: BrowserTab) {
  slide(tab, "Width", 7)
  tab.click("Skip to sunset")
}

test "a share shows its gain or loss since the last different course, until a reload" {
  set_time_limit(120s)
  tab = thrill_tab(nearly_won)
  narrow_and_send(tab)
  expect shares(tab) == "14 (+1) 28 16 10"
  tab.click("Watch again")
  tab.click("Skip to sunset")
  expect shares(tab) == "14 (+1) 28 16 10"

  // An old day keeps its comparison, and going back to a course is a change too.
  tab.click("Undo")
  expect shares(tab) == "14 (+1) 28 16 10"
  tab.click("Skip to sunset")
  expect shares(tab) == "13 (-1) 28 16 10"

  tab.reload()
  tab.click("Skip to sunset")
  tab.click(role(:tab, "Thrill"))
  expect shares(tab) == "13 28 16 10"
}

test "the gains are those of the rider who's picked out" {
  set_time_limit(120s)
  tab = thrill_tab(nearly_won)
  tab.click("Start over")
  tab.click("Skip to sunset")
  expect shares(tab) == "13 18 (-10) 0 (-16) 0 (-10)"
  tab.click("Pip")
  expect shares(tab) == "0 0 0 0"
}

test "each volcano keeps its own comparison, whatever is sent on another" {
  set_time_limit(120s)
  tab = thrill_tab(nearly_won)
  for _ in 0..2 {
    // With a fourth bend, Old Smoky's course has as many as Little Ember's.
    tab.click("Old Smoky")
    if tab.count(css(".handle")) == 3 { tab.click("Add a bend") }
    tab.click("Skip to sunset")
    expect tab.count(css(".share")) == 4 and not shares(tab).contains("(")
    tab.click("Little Ember")
    narrow_and_send(tab)
    expect shares(tab) == "14 (+1) 28 16 10"
  }
}

test "a course with another number of bends leaves nothing to compare with, once it's sent" {
  set_time_limit(120s)
  tab = thrill_tab(nearly_won)
  tab.click("Remove")
  tab.click("Send the riders")
  tab.click("Undo")
  narrow_and_send(tab)
  expect shares(tab) == "14 28 16 10"
}

test "sixteen bars fit a phone, and the mark of an old day covers no tab" {
  set_time_limit(120s)
  tab = thrill_tab(sixteen_bends)
  slide(tab, "Tilt", 45)
  expect tab.count(css(".share")) == 16
  for width in [320, 360, 900] {
    tab.resize(width, 700)
    expect not tab.overflows_horizontally(css("html"))
    expect not tab.overflows_horizontally(css(".thrill-chart"))
    expect not tab.bounding_box(css(".badge")).overlaps(tab.bounding_box(role(:tab, "Thrill")))
  }
}
