// A pull and a stop were both recorded at 800, and the counter had been misread.
import test_tabs { BrowserTab, css }
import ../rules/examples { good_sample, ready_to_print, two_sided_notice }
import ../rules/operation { Operation }
import ../steps { click_each, correct, open_job }

with test_tabs

const both = "Correct both counters"

// Entry 7 is the pull, entry 8 is the stop, and entry 9 is the wash-up.
fn stopped_at_800(later: [Operation]) -> BrowserTab {
  stopping: List<Operation> = [
    :pull(800, good_sample()), :stop(0, 1, 800, 0, "Rush job"), :wash_up(false, false),
  ]
  open_job(two_sided_notice(), ready_to_print() + stopping + later)
}

fn begin_both(tab: BrowserTab, number: Str, counter: Int) {
  click_each(tab, ["Job record", "Correct entry {number}", both])
  tab.type("Counter", "{counter}")
  tab.type("Reason", "Misread")
}

fn correct_both(tab: BrowserTab, number: Str, counter: Int) {
  begin_both(tab, number, counter)
  tab.click("Record the correction")
}

fn refusal(tab: BrowserTab) -> Text {
  message = tab.texts(css("dialog [role=alert]")).join("")
  tab.click("Cancel")
  message
}

fn counts(tab: BrowserTab) -> List<Text> {
  tab.click("Docket and piles")
  tab.texts(css(".counts"))
}

test "a misread counter is corrected on the pull and the stop at once, from either line" {
  tab = stopped_at_800([])
  click_each(tab, ["Next timer", "Clean rub on pile A", "Begin pass 2", "The plates are hung"])
  click_each(tab, ["Turn and load pile A", "It's turned and loaded"])
  for number in ["7", "8"] {
    for counter in ["850", "750"] {
      correct(tab, number, [("Counter", counter)])
      expect refusal(tab).ends_with("The two counters can be corrected together: tick {both}.")
    }
  }

  correct_both(tab, "7", 850)
  expect counts(tab) == ["850 good · 0 held · 0 spoiled", "150 good · 0 held · 0 spoiled"]
  correct_both(tab, "8.1", 750)
  tab.reload()
  expect counts(tab) == ["750 good · 0 held · 0 spoiled", "250 good · 0 held · 0 spoiled"]

  tab.click("Job record")
  tab.set_printing(true)
  readings = "passed: 0.05 mm, Black 1.70"
  lines = tab.texts(css("tbody tr > :nth-child(3)"))[6..12].map(line => Text(line))
  expect lines == [
    "Pull at 800 {readings}",
    "Pull at 850 {readings} Correction: Misread",
    "Pull at 750 {readings} Correction: Misread",
    "Pile A stopped at 800, 0 sheets jammed, 200 sheets to pile B: Rush job",
    "Pile A stopped at 850, 0 sheets jammed, 150 sheets to pile B: Rush job Correction: Misread",
    "Pile A stopped at 750, 0 sheets jammed, 250 sheets to pile B: Rush job Correction: Misread",
  ]
  expect tab.texts(css("del"))
    == [0, 1, 3, 4].map(at => lines[at].replace(" Correction: Misread", ""))
}

test "both counters are refused if a later return would be impossible, and neither gains a line" {
  tab = stopped_at_800([:return_to_stock(1, 200)])
  (saved, number) = (tab.stored(:unsent, "pressroom"), each("7", "8"))
  correct(tab, number, [("Counter", "850")])
  expect refusal(tab).ends_with("Correct that entry first, or add a note.")
  correct_both(tab, number, 850)
  expect refusal(tab).starts_with("Then entry 10 couldn't have happened.")
  expect tab.stored(:unsent, "pressroom") == saved and tab.count(css("tbody tr")) == 10

  correct_both(tab, number, 750)
  expect counts(tab) == ["750 good · 0 held · 0 spoiled", "50 good · 0 held · 0 spoiled"]
  expect tab.texts(css(".in-hand")) == ["800 good + 0 held + 0 spoiled = 800 issued"]
}
