import test_tabs { css, open_tab }
import ./views/helpers { enter, open_with }

with test_tabs

test "a link carries the formula, the rows and the baseline, and is opened only once" {
  tab = open_with("y ~ a + b %in% a", "a,b\nSão Paulo,1\n#2 & 50%,2")
  tab.click("Make São Paulo the baseline of a")
  tab.click("Copy link")
  link = tab.copied() else panic("nothing was copied")

  other = open_tab("/#{link.cut('#').1 else ""}", browser: "friend")
  expect other.texts(css(".coefficient h3"))[1] == "a[#2 & 50%]"
  expect other.texts(css(".meaning")) == tab.texts(css(".meaning"))
  enter(other, "Model formula", "y ~ b")
  other.reload()
  expect other.value("Model formula") == "y ~ b"
}

test "a damaged link changes nothing" {
  tab = open_tab("/#%7B%22formula")
  expect tab.is_visible("That link is damaged. It may have been cut short.")
  expect tab.value("Model formula") == "trips ~ price * city + hour"
}
