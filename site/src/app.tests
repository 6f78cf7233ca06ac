import test_tabs { css, open_tab }

test "the farm's plants are drawn" with test_tabs {
  expect open_tab("/").count(css(".plant")) == 115
}
