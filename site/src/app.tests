import test_tabs { css, open_tab }

with test_tabs

test "the page opens on a volcano under a blue sky" {
  tab = open_tab("/")
  sky = tab.color_at(css("#morning"), 5.0, 5.0)
  expect sky.b > sky.r + 50
  ground = tab.color_at(css("#morning"), 300.0, 400.0)
  expect ground.r > ground.b + 30
}
