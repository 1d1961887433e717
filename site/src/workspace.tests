import test_tabs { BrowserTab, css, open_tab }
import ./views/helpers { enter }

with test_tabs

// Each of the page's ways to replace what a person has entered.
type Replacement = example | link | file | clear | remove_rows | reset

// It has a hole to remove, and typed levels that a longer formula takes past the limit of columns.
fn open_work() -> BrowserTab {
  tab = open_tab("/")
  enter(tab, "Model formula", "y ~ zone + km")
  enter(tab, "Sample rows", "km\n1\nNA\n3")
  enter(tab, "Levels of zone", "A,B,C,D,E,F,G,H")
  tab
}

fn carry_out(tab: BrowserTab, replacement: Replacement) {
  match replacement {
    :example => {
      tab.click("Examples")
      tab.click("One interaction, written twice")
    }
    :link => tab.visit("/#{`{"formula":"z ~ zone"}`.percent_encode()}")
    :file => {
      tab.add_file("rides.csv", "text/csv", "km\n9".bytes)
      tab.drop_files(css(".sample"), ["rides.csv"])
    }
    :clear => tab.click("Clear")
    :remove_rows => tab.click("Remove 1 incomplete row")
    :reset => tab.click("Reset the variables")
  }
}

// Makes the page offer the replacement.
fn prepare(tab: BrowserTab, replacement: Replacement) {
  if replacement == :reset {
    enter(tab, "Model formula", "y ~ zone * city * state * region")
  }

  if replacement == :remove_rows { enter(tab, "Sample rows", "km,zone\n1,A\nNA,B\n3,C") }
}

fn all_that_was_entered(tab: BrowserTab) -> Text {
  tab.stored(:tab, "draft") else panic("nothing was saved")
}

test "whatever a button takes away, the Undo that follows brings back" {
  set_time_limit(120s)
  replacement = each(Replacement.all)
  tab = open_work()
  prepare(tab, replacement)
  original = all_that_was_entered(tab)
  carry_out(tab, replacement)
  expect all_that_was_entered(tab) != original and tab.is_visible("Undo")
  tab.click("Undo")
  expect all_that_was_entered(tab) == original and not tab.is_visible("Undo")

  // Undo is such a button too, once there's newer work for it to take away.
  carry_out(tab, replacement)
  enter(tab, "Sample rows", "zone\nEast\nWest")
  enter(tab, "Model formula", "wait ~ zone")
  tab.click("Make West the baseline of zone")
  newer = all_that_was_entered(tab)
  tab.click("Undo")
  expect all_that_was_entered(tab) != newer and tab.is_visible("Undo")
  tab.click("Undo")
  expect all_that_was_entered(tab) == newer
}
