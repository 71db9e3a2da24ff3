// Two tabs have the same form open, and each changes a different field.
import test_tabs { open_tab }
import ../steps { run_out }

with test_tabs

test "saving tolerances doesn't undo another tab's longer drying time" {
  (tab, other) = (open_tab("/"), open_tab("/"))
  for window in [tab, other] { window.click("Tolerances") }
  other.type("Drying, minutes", "240")
  other.click("Save")
  tab.type("Minutes between pulls", "5")
  tab.click("Save")
  run_out(other, "B")
  expect other.is_visible("Timer 4:00:00 left")
}
