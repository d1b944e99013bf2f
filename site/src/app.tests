import test_tabs { css, open_tab }

with test_tabs

test "the page opens at night" {
  tab = open_tab("/")
  expect tab.title() == "Flamingos Until Sunrise"
  sky = tab.color_at(css("canvas"), 640.0, 20.0)
  expect sky.a == 255 and sky.r < 60 and sky.b < 90
}
