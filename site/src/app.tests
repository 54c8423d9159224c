import test_tabs { css, open_tab, wait }

with test_tabs

test "the page opens on a wet sock in a toaster" {
  tab = open_tab("/")
  wait(100ms)
  scale = tab.bounding_box(css("#toaster")).width / 1000.0
  leg = tab.color_at(css("#toaster"), 384.0 * scale, 380.0 * scale)
  expect leg.b > leg.r and leg.b > 150
}
