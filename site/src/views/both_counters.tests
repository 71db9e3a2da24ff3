// A pull and a stop were both recorded at 800, and the counter had been misread.
import test_tabs { BrowserTab, css, open_tab }
import ../rules/examples { bad_sample, good_sample, ready_to_print, two_sided_notice }
import ../rules/journal { Journal }
import ../rules/operation { Operation }
import ../rules/readings { Sample }
import ../steps {
  click_each, correct, counts, dismiss_refusal, load_for_the_back, open_at_printing, open_shop,
  to_docket,
}

with test_tabs

const wash_up = Operation.wash_up(false, false)
const both = "Correct both counters"

// Entry 7 is the pull, and entry 8 is the stop.
fn stopped_at_800(later: [Operation], sample: Sample = good_sample()) -> BrowserTab {
  stopping: List<Operation> = [:pull(800, sample), :stop(0, 1, 800, 0, "Rush job")]
  open_at_printing(two_sided_notice(), stopping + later)
}

fn begin_both(tab: BrowserTab, number: Str, counter: Int) {
  click_each(tab, ["Job record", "Correct entry {number}", both])
  tab.type("Counter", "{counter}")
  tab.type("Reason", "Misread")
}

fn correct_both(tab: BrowserTab, number: Str, counter: Int) {
  begin_both(tab, number, counter)
  tab.click("Record the correction")
}

test "a misread counter is corrected on the pull and the stop at once, from either line" {
  set_time_limit(120s)
  tab = stopped_at_800([wash_up])
  load_for_the_back(tab)
  for number in ["7", "8"] {
    for counter in ["850", "750"] {
      correct(tab, number, [("Counter", counter)])
      expect dismiss_refusal(tab)
        .ends_with("The two counters can be corrected together: tick {both}.")
    }
  }

  correct_both(tab, "7", 850)
  to_docket(tab)
  expect counts(tab) == ["850 good · 0 held · 0 spoiled", "150 good · 0 held · 0 spoiled"]
  correct_both(tab, "8.1", 750)
  tab.reload()
  to_docket(tab)
  expect counts(tab) == ["750 good · 0 held · 0 spoiled", "250 good · 0 held · 0 spoiled"]

  tab.click("Job record")
  tab.set_printing(true)
  readings = "passed: 0.05 mm, Black 1.70"
  lines = tab.texts(css("tbody tr > :nth-child(3)"))[6..12]
  expect lines == [
    "Pull at 800 {readings}",
    "Pull at 850 {readings} Correction: Misread",
    "Pull at 750 {readings} Correction: Misread",
    "Pile A stopped at 800, 0 sheets jammed, 200 sheets to pile B: Rush job",
    "Pile A stopped at 850, 0 sheets jammed, 150 sheets to pile B: Rush job Correction: Misread",
    "Pile A stopped at 750, 0 sheets jammed, 250 sheets to pile B: Rush job Correction: Misread",
  ]
  expect tab.texts(css("del"))
    == [0, 1, 3, 4].map(at => lines[at].replace(" Correction: Misread", ""))
}

test "both counters are refused if a later return would be impossible, and neither gains a line" {
  tab = stopped_at_800([wash_up, :return_to_stock(1, 200)])
  (saved, number) = (tab.stored(:unsent, "pressroom"), each("7", "8"))
  correct(tab, number, [("Counter", "850")])
  expect dismiss_refusal(tab).ends_with("Correct that entry first, or add a note.")
  correct_both(tab, number, 850)
  expect dismiss_refusal(tab).starts_with("Then entry 10 couldn't have happened.")
  expect tab.stored(:unsent, "pressroom") == saved and tab.count(css("tbody tr")) == 10

  correct_both(tab, number, 750)
  to_docket(tab)
  expect counts(tab) == ["750 good · 0 held · 0 spoiled", "50 good · 0 held · 0 spoiled"]
  expect tab.texts(css(".in-hand")) == ["800 good + 0 held + 0 spoiled = 800 issued"]
}

test "either counter can still be corrected alone, and the two then have no box to tick" {
  tab = stopped_at_800([])
  (number, counter, printed) = each(("7", "750", 800), ("8", "850", 850))
  correct(tab, number, [("Counter", counter)])
  expect tab.count(css("del")) == 1
  tab.click("Correct entry {number}.1")
  expect not tab.is_visible(both)
  tab.click("Cancel")
  to_docket(tab)
  expect counts(tab)[0] == "{printed} good · 0 held · 0 spoiled"
}

test "a correction's other figures go on its own line alone" {
  tab = stopped_at_800([wash_up])
  begin_both(tab, "8", 850)
  expect tab.is_visible("The last pull, entry 7, has the same counter.")
  tab.type("Sheets jammed", "10")
  tab.click("Record the correction")
  begin_both(tab, "7.1", 900)
  expect tab.is_visible("The stop, entry 8, has the same counter.")
  tab.type("Visible defect", "Slur")
  tab.click("Record the correction")
  to_docket(tab)
  expect counts(tab) == ["0 good · 900 held · 10 spoiled", "90 good · 0 held · 0 spoiled"]
}

test "a counter that's impossible for the other entry names it, and doesn't send me to it" {
  tab = stopped_at_800([wash_up])
  correct_both(tab, "7", 1000)
  expect dismiss_refusal(tab)
    == "Then entry 8 couldn't have happened. That leaves nothing to print. "
      + "If the pile has run out, record its run-out instead."
  correct_both(tab, "7", 800)
  expect dismiss_refusal(tab) == "To correct both counters, enter a different counter."
}

test "a failed pull's counter can't be raised once its pile has gone on, from either line" {
  tab = stopped_at_800([:sort(0, 800, 0), wash_up], sample: bad_sample())
  click_each(tab, ["Next timer", "Clean rub on pile A", "Begin pass 2"])
  correct_both(tab, each("7", "8"), 850)
  expect dismiss_refusal(tab).ends_with("use Hold sheets on pile A instead.")
}

test "a counter that would leave the rest with no sheets for its pass isn't called a late fault" {
  tab = stopped_at_800([wash_up, :return_to_stock(1, 150), :begin(0)])
  correct_both(tab, "7", 850)
  expect dismiss_refusal(tab)
    == "Then entry 11 couldn't have happened. No pile is ready for this pass. "
      + "Correct that entry first, or add a note."
}

test "another job's entry between the pull and the stop doesn't part them, and isn't touched" {
  var journal = Journal()
  for _ in 0..2 { _ = journal.add_job(two_sided_notice()) }
  journal.record(0, ready_to_print() + [Operation.pull(800, good_sample())], Clock.now())
  journal.record(1, [:issue(0, 700)], Clock.now())
  journal.record(0, [:stop(0, 1, 800, 0, "Rush job"), wash_up], Clock.now())
  tab = open_shop(journal)
  begin_both(tab, "7", 850)
  expect tab.is_visible("The stop, entry 8, has the same counter.")
  tab.click("Record the correction")
  to_docket(tab)
  expect counts(tab) == ["850 good · 0 held · 0 spoiled", "150 good · 0 held · 0 spoiled"]

  tab.visit("/?job=4102")
  expect counts(tab) == ["700 good · 0 held · 0 spoiled"]
  tab.click("Job record")
  expect tab.count(css("tbody tr")) == 1
}

test "both counters can be corrected on a job that was called off, which stays closed" {
  tab = stopped_at_800([wash_up, :cancel])
  correct_both(tab, "8", 750)
  to_docket(tab)
  expect counts(tab) == ["750 good · 0 held · 0 spoiled", "250 good · 0 held · 0 spoiled"]
  expect tab.is_visible("Canceled")
}

// Another tab corrects the stop while this one has the pull's form open.
fn both_after_other_tab(field: Str, value: Str) -> BrowserTab {
  tab = stopped_at_800([])
  begin_both(tab, "7", 750)
  other = open_tab("/", browser: "other")
  other.store(:unsent, "pressroom", tab.stored(:unsent, "pressroom"))
  correct(other, "8", [(field, value)])
  tab.store(:unsent, "pressroom", other.stored(:unsent, "pressroom"), is_heard: each(true, false))
  tab.click("Record the correction")
  tab
}

test "correcting both counters doesn't undo another tab's correction of the other entry" {
  tab = both_after_other_tab("Sheets jammed", "10")
  to_docket(tab)
  expect counts(tab) == ["750 good · 0 held · 10 spoiled", "240 good · 0 held · 0 spoiled"]
}

test "both counters are refused once another tab has changed the other one" {
  tab = both_after_other_tab("Counter", "850")
  expect dismiss_refusal(tab) == "This has been changed in another tab. Cancel, and open it again."
  to_docket(tab)
  expect counts(tab) == ["850 good · 0 held · 0 spoiled", "150 good · 0 held · 0 spoiled"]
}
