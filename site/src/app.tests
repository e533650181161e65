import test_tabs { css, open_tab }

test "the plate names its birds, and settles a pair" with test_tabs {
  texts = open_tab("/").texts(css("text"))
  expect texts.has("E. Lesser Yellowlegs")
  expect texts.has("Leg color: gray vs. yellow")
}
