import test_tabs { css, open_tab }

test "every sample bird is drawn" with test_tabs {
  expect open_tab("/").count(css(".portrait")) == 21
}
