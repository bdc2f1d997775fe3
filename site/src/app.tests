import test_tabs { open_tab, role }

with test_tabs

test "the page shows the elephant" {
  expect open_tab("/").is_visible(role(:img, "An elephant with no legs"))
}
