import test_tabs { css, open_tab }
import ../steps { pull }

with test_tabs

test "the browser asks before it drops an entry that couldn't be saved" {
  tab = open_tab("/")
  tab.set_storage_full(true)
  pull(tab, "700", [("Black", "1.70"), ("Cyan", "1.32")])
  tab.reload()
  expect tab.browser_messages() == ["Leave site?"]
}
