import test_tabs { css, open_tab }
import ./helpers { enter }

with test_tabs

test "an interaction that's written in two orders is kept once" {
  tab = open_tab("/")
  tab.type("Model formula", "trips ~ price * city + city:price")
  expect tab.texts(css(".kept b")) == ["(Intercept)", "price", "city", "price:city"]
  expect tab.is_visible("already there, kept once")
}

test "what's subtracted is shown as gone" {
  tab = open_tab("/")
  tab.type("Model formula", "trips ~ price + hour - hour - rain - 1")
  expect tab.texts(css(".term small"))
    == ["1 column", "removed later", "removed", "wasn't there to remove", "removed"]
}

test "a term that's subtracted only inside parentheses is shown as staying" {
  tab = open_tab("/")
  enter(tab, "Model formula", "trips ~ price + (hour - price)")
  expect tab.texts(css(".coefficient h3")) == ["(Intercept)", "price", "hour"]
  expect tab.texts(css(".term small")).last() == "stays, as it's outside the parentheses"
}

test "a term that's removed and then added again is kept once" {
  tab = open_tab("/")
  tab.type("Model formula", "trips ~ price:city - price:city + city:price")
  expect tab.texts(css(".kept b")) == ["(Intercept)", "price:city"]
}

test "an intercept that's written out is shown as kept" {
  tab = open_tab("/")
  tab.type("Model formula", "trips ~ 1 + price + 1")
  expect tab.texts(css(".term small")) == ["1 column", "1 column", "already there, kept once"]
}

test "a square outside I() gets a warning" {
  tab = open_tab("/")
  tab.type("Model formula", "trips ~ price^2")
  expect tab.is_visible("isn't a power: for that, write I(price^2)")
}

test "a half-typed formula is explained, and the last readable one stays" {
  tab = open_tab("/")
  tab.type("Model formula", "trips ~ price * city + hour + (rain")
  expect tab.texts(css("mark")) == ["("]
  expect tab.texts(css(".complaint p"))
    == ["This parenthesis is never closed.", "Still showing trips ~ price * city + hour"]
  expect tab.count(css(".term")) == 5
  tab.type("Model formula", "")
  expect tab.count(css(".complaint")) == 0 and tab.count(css(".term")) == 0
}

test "a pasted lm call gets a hint, which goes once it's followed" {
  tab = open_tab("/")
  enter(tab, "Model formula", "lm(trips ~ price + hour, data = rides)")
  expect tab.texts(css("mark")) == ["lm"]
  expect tab.texts(css(".complaint p"))
    == ["This page doesn't unpack lm(). Paste just the formula from inside it."]
  enter(tab, "Model formula", "trips ~ price + hour")
  expect tab.count(css(".complaint")) == 0
  expect tab.texts(css(".coefficient h3")) == ["(Intercept)", "price", "hour"]
}

test "a formula with too many columns is refused" {
  tab = open_tab("/")
  tab.type("Model formula", "y ~ zone:state:region:market:month")
  expect tab.has_text(css(".complaint"), "takes this past 200 columns")
}

test "a fixed effect that's written in two orders is kept once, and the intercept is replaced" {
  tab = open_tab("/")
  enter(
    tab,
    "Model formula",
    "trips ~ {each("", "0 + ", "1 + ")}price | city^hour + hour:city + factor(city)",
  )
  expect tab.texts(css(".kept b")) == ["price", "city^hour", "city"]
  expect tab.texts(css(".term small")) == [
    "replaced by fixed effects",
    "1 column",
    "no columns",
    "already there, kept once",
    "no columns",
  ]
}

test "a fifth fixed effect is pointed at" {
  tab = open_tab("/")
  enter(tab, "Model formula", "trips ~ price | a + b + c + d + e")
  expect tab.texts(css("mark")) == ["e"]
    and tab.has_text(css(".complaint"), "up to 4 fixed effects")
}
