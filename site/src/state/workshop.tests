import test_tabs
import ../helpers { bank_the_bends, open_game, remark, shape, slide, stars_shown }

with test_tabs

test "each volcano keeps its own course, and the page reopens where it was" {
  set_time_limit(120s)
  tab = open_game()
  slide(tab, "Width", 5)
  tab.click("Old Smoky")
  slide(tab, "Tilt", 40)
  tab.reload()
  expect shape(tab) == ["9 m", "40°"]
  tab.click("Little Ember")
  expect shape(tab) == ["5 m", "24°"]
}

test "stars are earned when the day ends, and a worse day doesn't take them back" {
  set_time_limit(120s)
  tab = open_game()
  bank_the_bends(tab)
  tab.click("Send the riders")
  expect stars_shown(tab) == [0, 0, 0]
  tab.click("Skip to sunset")
  expect stars_shown(tab) == [3, 0, 0] and remark(tab).contains("record here is 84 thrill")
  tab.click("Start over")
  tab.click("Skip to sunset")
  tab.reload()
  expect stars_shown(tab) == [3, 0, 0]
}

test "a second day that's skipped straight after the first earns its stars too" {
  tab = open_game()
  tab.click("Skip to sunset")
  expect stars_shown(tab) == [1, 0, 0]
  bank_the_bends(tab)
  tab.click("Skip to sunset")
  expect stars_shown(tab) == [3, 0, 0]
}

test "two tabs share a course, and one's Undo can't erase the other's work" {
  set_time_limit(120s)
  (one, other) = (open_game(), open_game())
  slide(one, "Width", 5)
  slide(other, "Tilt", 40)
  expect shape(one) == ["5 m", "40°"] and one.is_disabled("Undo")
}

test "a course that was erased can be brought back after a look at another volcano" {
  set_time_limit(120s)
  tab = open_game()
  slide(tab, "Width", 5)
  tab.click("Start over")
  tab.click("Old Smoky")
  tab.click("Little Ember")
  expect not tab.is_disabled("Undo")
  tab.click("Undo")
  expect shape(tab) == ["5 m", "24°"]
}

test "a course that was erased can be brought back after another tab has earned a star" {
  set_time_limit(120s)
  (one, other) = (open_game(), open_game())
  slide(one, "Width", 5)
  one.click("Start over")
  other.click("Skip to sunset")
  expect stars_shown(one) == [1, 0, 0] and not one.is_disabled("Undo")
  one.click("Undo")
  expect shape(one) == ["5 m", "24°"]
}

test "the game can be played when what was saved is damaged, or nothing more can be" {
  set_time_limit(120s)
  tab = open_game()
  tab.store(:local, "cinder-run", `{"courses":[["ember",{"bends":[{"x":999,"y":40}]}]]}`)
  tab.reload()
  expect shape(tab) == ["8 m", "24°"]
  tab.set_storage_full(true)
  slide(tab, "Width", 5)
  expect shape(tab) == ["5 m", "24°"]
}

test "a change that can't be saved is still shown, and the page says so" {
  (tab, warning) = (open_game(), "Your changes couldn't be saved on this device.")
  tab.set_storage_full(true)
  expect not tab.is_visible(warning)
  slide(tab, "Width", 5)
  expect shape(tab) == ["5 m", "24°"] and tab.is_visible(warning)
}

test "the keys undo and redo, and a reload keeps the course but not its steps" {
  tab = open_game()
  slide(tab, "Width", 5)
  tab.press("ctrl+z")
  expect shape(tab) == ["8 m", "24°"]
  tab.press("ctrl+shift+z")
  expect shape(tab) == ["5 m", "24°"]
  tab.reload()
  expect shape(tab) == ["5 m", "24°"] and tab.is_disabled("Undo") and tab.is_disabled("Redo")
}
