// Steps that the page tests share.
import json
import test_tabs { BrowserTab, css, open_tab }
import ./rules/examples { ready_to_print, two_sided_notice }
import ./rules/journal { Journal }
import ./rules/operation { Operation }
import ./rules/ticket { Ticket, Turn }

pub const tide_tables = "/?job=4102"
pub const winter_menu = "/?job=4103"
pub const seed_packets = "/?job=4104"

pub fn in_hand(tab: BrowserTab) -> Text { tab.texts(css(".in-hand")).join("") }

// The counts on each pile's card.
pub fn counts(tab: BrowserTab) -> List<Text> { tab.texts(css(".counts")) }

// Why the open dialog was refused.
pub fn refusal(tab: BrowserTab) -> Text { tab.texts(css("dialog [role=alert]")).join("") }

// Cancels a dialog that was refused, and returns why it was.
pub fn dismiss_refusal(tab: BrowserTab) -> Text {
  message = refusal(tab)
  tab.click("Cancel")
  message
}

// What the open dialog says its entry would do, a paragraph at a time.
pub fn preview(tab: BrowserTab) -> List<Text> { tab.texts(css("dialog [role=status] p")) }

pub fn to_docket(tab: BrowserTab) { tab.click("Docket and piles") }

pub fn issue(tab: BrowserTab, sheets: Int) {
  tab.click("Issue paper")
  tab.type("Sheets", "{sheets}")
  tab.click("Issue it")
}

pub fn call_off(tab: BrowserTab) {
  click_each(tab, ["More for this job", "Call off the job", "Call it off"])
}

pub fn sort(tab: BrowserTab, pile: Str, saved: Int, spoiled: Int) {
  tab.click("Sort held sheets in pile {pile}")
  tab.type("Sheets saved", "{saved}")
  tab.type("Sheets spoiled", "{spoiled}")
  tab.click("Record the sort")
}

// The last rows of the record, each with its cells after the number and the time.
pub fn last_rows(tab: BrowserTab, count: Size) -> List<Text> {
  tab.click(css("[role=tab]", text: "Job record"))
  cells =
    tab.texts(css("tbody tr:nth-last-child(-n + {count}) > :nth-child(n + 3):nth-child(-n + 7)"))
  List.filled_by(count, row => cells[row * 5..row * 5 + 5].join(" | "))
}

pub fn open_shop(journal: Journal) -> BrowserTab {
  tab = open_tab("/")
  tab.store(:unsent, "pressroom", "\{\"journal\":{json.encode(journal)}}")
  tab
}

// Opens a shop that has just this job.
pub fn open_job(ticket: Ticket, operations: [Operation]) -> BrowserTab {
  var journal = Journal()
  id = journal.add_job(ticket)
  journal.record(id, operations, Clock.now())
  open_shop(journal)
}

// Opens a two-sided job of 500 that has been issued a pile of 1,000, and has then had `later`.
pub fn open_with_paper(later: [Operation]) -> BrowserTab {
  open_job(two_sided_notice(), [Operation.issue(0, 1000)] + later)
}

// Opens a job whose pile of 1,000 is set up to print pass 1, and has then had `later`.
pub fn open_at_printing(ticket: Ticket, later: [Operation]) -> BrowserTab {
  open_job(ticket, ready_to_print() + later)
}

// Opens a two-sided job of 500 with pile A in the feeder for pass 2. `front` is the printing of
// pass 1, from entry 7 up to the wash-up.
pub fn loaded_for_the_back(front: [Operation], turn: Turn = :sideways) -> BrowserTab {
  ticket = Ticket { ..two_sided_notice(), turn }
  tab = open_at_printing(ticket, front + [Operation.wash_up(false, false)])
  load_for_the_back(tab)
  tab
}

// Waits for pile A to dry after pass 1, and takes it as far as pass 2's make-ready.
pub fn load_for_the_back(tab: BrowserTab) {
  click_each(tab, ["Next timer", "Clean rub on pile A", "Begin pass 2", "The plates are hung"])
  click_each(tab, ["Turn and load pile A", "It's turned and loaded"])
}

pub fn click_each(tab: BrowserTab, buttons: [Str]) {
  for button in buttons { tab.click(button) }
}

// Passes the register and the readings. `used` is the sheets that each of the two spoils.
pub fn make_ready(
  tab: BrowserTab,
  ink: Str = "Black",
  density: Str = "1.70",
  used: (Int, Int) = (0, 0),
) {
  tab.type("Register, mm out", "0")
  tab.type("Sheets used", "{used.0}")
  tab.click("Record the register")
  tab.type("{ink} density", density)
  tab.type("Sheets used", "{used.1}")
  tab.click("Record the readings")
}

// `counter` is empty for a pull at the end of a pile.
pub fn pull(tab: BrowserTab, counter: Str, densities: [(Str, Str)]) {
  if not counter.is_empty() { tab.type("Counter", counter) }
  tab.type("Register, mm out", "0.05")
  for (ink, density) in densities { tab.type("{ink} density", density) }
  tab.click("Record the pull")
}

pub fn run_out(tab: BrowserTab, pile: Str) {
  tab.click("Pile {pile} has run out")
  tab.click("Start its timer")
}

// Opens the form and types the figures, but no reason.
pub fn begin_stop(tab: BrowserTab, pile: Str, counter: Int, jammed: Int = 0) {
  tab.click("Stop pile {pile}")
  tab.type(css(`dialog [aria-label="Counter"]`), "{counter}")
  if jammed > 0 { tab.type("Sheets jammed", "{jammed}") }
}

pub fn stop(tab: BrowserTab, pile: Str, counter: Int, jammed: Int = 0) {
  begin_stop(tab, pile, counter, jammed: jammed)
  tab.type("Reason for the stop", "Plate cracked")
  tab.click("Record the stop")
}

pub fn correct(
  tab: BrowserTab,
  number: Str,
  fields: [(Str, Str)],
  button: Str = "Record the correction",
) {
  tab.click(css("[role=tab]", text: "Job record"))
  tab.click("Correct entry {number}")
  for (field, value) in fields { tab.type(field, value) }
  tab.type("Reason", "Misread")
  tab.click(button)
}

// Takes the sample shift's pass 3 as far as its wash-up.
pub fn print_rest_of_pass(tab: BrowserTab) {
  run_out(tab, "B")
  tab.click("Turn and load pile C")
  tab.click("It's turned and loaded")
  run_out(tab, "C")
  pull(tab, "", [("Black", "1.70"), ("Cyan", "1.40")])
}
