// Steps that the page tests share.
import test_tabs { BrowserTab, css }

pub const tide_tables = "/?job=4102"
pub const winter_menu = "/?job=4103"
pub const seed_packets = "/?job=4104"

pub fn in_hand(tab: BrowserTab) -> Text { tab.texts(css(".in-hand")).join("") }

pub fn sort(tab: BrowserTab, pile: Str, saved: Int, spoiled: Int) {
  tab.click("Sort held sheets in pile {pile}")
  tab.type("Sheets saved", "{saved}")
  tab.type("Sheets spoiled", "{spoiled}")
  tab.click("Record the sort")
}
