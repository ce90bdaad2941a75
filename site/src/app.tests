import test_tabs { open_tab, role }

with test_tabs

test "each die is drawn in its own color" {
  tab = open_tab("/")
  coral = tab.color_at(role(:img, "The Coral die"), 120.0, 125.0)
  sky = tab.color_at(role(:img, "The Sky die"), 120.0, 125.0)
  expect coral.r > coral.b + 80 and sky.b > sky.r + 80
  expect tab.color_at(role(:img, "The Honey die"), 5.0, 5.0).a == 0
}
