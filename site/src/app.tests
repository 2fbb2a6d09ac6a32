import test_tabs { css, open_tab }

with test_tabs

test "the first screen offers three courses" {
  tab = open_tab("/")
  expect tab.texts(css("h3")) == ["Harbor Kilometer", "Old Town 1500", "Heron Park 2K"]
  expect tab.texts(css(".courses .muted"))
    == ["1,000 m · 9 bends", "1,500 m · 13 bends", "2,000 m · 13 bends"]
}
