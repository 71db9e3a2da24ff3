import test_tabs { css, open_tab }
import ../steps { click_each, pull, winter_menu }

with test_tabs

test "the browser asks before it drops an entry that couldn't be saved" {
  tab = open_tab("/")
  tab.set_storage_full(true)
  pull(tab, "700", [("Black", "1.70"), ("Cyan", "1.32")])
  tab.reload()
  expect tab.browser_messages() == ["Leave site?"]
}

test "the page warns of any change that isn't saved, until a later save has kept it" {
  tab = open_tab(winter_menu)
  tab.set_storage_full(true)
  changes: List<(List<Text>, Text, Text, Text)> = [
    (["Job record", "Add a note"], "Note", "Skid tipped", "Add the note"),
    (["Job record", "Correct entry 9"], "Reason", "Wrong job", "Strike it out"),
    (["Tolerances"], "Drying, minutes", "7777", "Save"),
    (["New job"], "Title", "Poster", "Save the ticket"),
  ]
  (openers, field, typed, save) = changes[each(0..4)]
  click_each(tab, openers)
  tab.type(field, typed)
  tab.click(save)
  expect tab.has_text(css("main > .alert"), "aren't saved")

  tab.set_storage_full(false)
  tab.click("+10 min")
  expect tab.count(css("main > .alert")) == 0
  tab.reload()
  expect tab.browser_messages() == []
  expect tab.stored(:unsent, "pressroom") is some(text) and text.contains(typed)
}
