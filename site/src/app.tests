import test_tabs { css, open_tab }

with test_tabs

test "the page opens on a formula that's already unpacked" {
  tab = open_tab("/")
  expect tab.value("Model formula") == "trips ~ price * city + hour"
  expect tab.texts(css(".term b")) == ["(Intercept)", "price", "city", "price:city", "hour"]
  expect tab.texts(css(".term small"))
    == ["1 column", "1 column", "2 columns", "2 columns", "1 column"]
}
