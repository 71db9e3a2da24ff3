// Two tabs have the same form open, and each changes a different field.
import test_tabs { css, open_tab }
import ../steps { click_each, run_out, seed_packets, winter_menu }

with test_tabs

test "saving tolerances doesn't undo another tab's longer drying time" {
  (tab, other) = (open_tab("/"), open_tab("/"))
  for window in [tab, other] { window.click("Tolerances") }
  other.type("Drying, minutes", "240")
  other.click("Save")
  tab.type("Minutes between pulls", "5")
  tab.click("Save")
  run_out(other, "B")
  expect other.is_visible("Timer 4:00:00 left")
}

type Form { address: Text, openers: List<Text>, fields: List<Text>, button: Text }

// These are all the forms that start out with several saved fields, and save them all again.
const forms: List<Form> = [
  Form {
    address: winter_menu,
    openers: ["Tolerances"],
    fields: ["Drying, minutes", "Minutes between pulls"],
    button: "Save",
  },
  Form {
    address: seed_packets,
    openers: ["Edit the ticket"],
    fields: ["Sheets ordered", "Stock"],
    button: "Save the ticket",
  },
  Form {
    address: winter_menu,
    openers: ["Job record", "Correct entry 9"],
    fields: ["Register, mm out", "Counter"],
    button: "Record the correction",
  },
]

test "no form saves over a change that it didn't show, whether or not its tab has heard of it" {
  form = forms[each(0..forms.size)]
  (tab, other) = (open_tab(form.address), open_tab(form.address, browser: "other"))
  for index, window in [other, tab] {
    click_each(window, form.openers)
    window.type(form.fields[index], "5")
    if form.button == "Record the correction" { window.type("Reason", "Misread") }
  }

  other.click(form.button)
  theirs = other.stored(:unsent, "pressroom")
  tab.store(:unsent, "pressroom", theirs, is_heard: each(true, false))
  tab.click(form.button)
  expect tab.stored(:unsent, "pressroom") == theirs
  expect tab.has_text(css("dialog .alert"), "another tab") and tab.value(form.fields[1]) == "5"
}
