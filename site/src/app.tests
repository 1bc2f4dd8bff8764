import test_tabs { css, open_tab }

test "the page has its name" with test_tabs {
  tab = open_tab("/")
  expect tab.texts(css("h1")) == ["Turning the Long Ropes"]
}
