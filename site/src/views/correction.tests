import test_tabs { BrowserTab, css, open_tab }
import ../rules/examples {
  bad_sample, front_twice_notice, good_sample, ready_to_print, two_sided_notice,
}
import ../rules/journal { Journal }
import ../rules/operation { Operation }
import ../steps {
  call_off, click_each, correct, counts, dismiss_refusal, in_hand, last_rows, load_for_the_back,
  loaded_for_the_back, make_ready, open_at_printing, open_shop, pull, run_out, stop, to_docket,
  winter_menu,
}

with test_tabs

fn begin_correcting(tab: BrowserTab, number: Str) {
  tab.click(css(`button[aria-label="Correct entry ` + number + `"]`))
  tab.type("Reason", "Misread")
}

test "a failed pull that's corrected releases its sheets, and stays on the record" {
  tab = open_tab("/")
  begin_correcting(tab, "56")
  expect tab.has_text(css("dialog"), "Cyan 1.42” will stay on the record")
  tab.type(css("dialog select"), "None")
  tab.click("Record the correction")
  tab.reload()
  expect in_hand(tab) == "3,328 good + 0 held + 222 spoiled = 3,550 issued"
  expect tab.texts(css(".log .logged span")) == [
    "Pile A ran out, 9 sheets jammed",
    "Pull at 140 passed: 0.05 mm, Black 1.72, Cyan 1.42",
    "Pull at 160 passed: 0.05 mm, Black 1.72, Cyan 1.42",
  ]
  expect last_rows(tab, 3)[..2] == [
    "Pull at 140 failed: hickeys, 0.05 mm, Black 1.72, Cyan 1.42 |  |  |  | ",
    "Pull at 140 passed: 0.05 mm, Black 1.72, Cyan 1.42 Correction: Misread | 3,328 | 0 | 222 | 123",
  ]
}

test "a miscounted issue is carried through every later count" {
  tab = open_tab(winter_menu)
  tab.click("Job record")
  begin_correcting(tab, "1")
  tab.type("Sheets issued", "1080")
  tab.click("Record the correction")
  expect last_rows(tab, 1) == ["Pass ended, unit 2 washed | 928 | 0 | 152 | 29"]
  expect tab.texts(css("del")) == ["Issued 980 sheets as pile A"]
}

test "a correction that contradicts a later entry names it, and changes nothing" {
  tab = open_tab(winter_menu)
  tab.click("Job record")
  begin_correcting(tab, "1")
  tab.type("Sheets issued", "600")
  tab.click("Record the correction")
  expect tab.has_text(css("dialog .alert"), "Then entry 9 couldn't have happened.")
  tab.click("Cancel")
  expect tab.count(css("del")) == 0 and in_hand(tab).ends_with("980 issued")
}

// Entry 10 is a pull on pile A in pass 1, and entry 27 loaded that pile for pass 2.
test "a pull that can't be failed, since its pile has gone through again, points to Hold sheets" {
  tab = open_tab("/")
  tab.click("Job record")
  begin_correcting(tab, "10")
  tab.type(css("dialog select"), "Scumming")
  tab.click("Record the correction")
  expect tab.texts(css("dialog .alert")) == [
    "Then entry 27 couldn't have happened. The pile has held sheets to sort. "
      + "For a fault that's found late, use Hold sheets on pile A instead.",
  ]
}

test "a pull on a job's only pile points to Hold sheets once the next pass has begun" {
  tab = open_at_printing(front_twice_notice(), [
    :run_out(0, 0), :pull(none, good_sample()), :wash_up(true, true),
  ])
  click_each(tab, ["Next timer", "Clean rub on pile A", "Begin pass 2", "Job record"])

  begin_correcting(tab, "8")
  tab.type(css("dialog select"), "Scumming")
  tab.click("Record the correction")
  expect tab.has_text(css("dialog .alert"), "use Hold sheets")
}

fn advice_on_failing(tab: BrowserTab, number: Str) -> Text {
  correct(tab, number, [("Visible defect", "Scumming")])
  message = dismiss_refusal(tab)
  to_docket(tab)
  message
}

// Entry 14 is a pull on pile B in pass 1, and that pile is now in the feeder for pass 3.
test "a pull that points to Hold sheets on the pile in the feeder says to take it off first" {
  tab = open_tab("/")
  expect advice_on_failing(tab, "14").ends_with(
    "use Hold sheets on pile B instead. Pile B is printing, so stop it or run it out first. "
      + "If you stop it, hold sheets in its rest too."
  )
  run_out(tab, "B")
  expect advice_on_failing(tab, "14").ends_with("use Hold sheets on pile B instead.")
}

// Pile A's pull is entry 8. Pile B is still to be rubbed when pass 2 begins, for pile A alone.
test "a pull that would undo a pass's beginning mentions the feeder only for the pile it needed" {
  tab = open_at_printing(front_twice_notice(), [
    :run_out(0, 0), :pull(none, good_sample()), :issue(1, 100), :load(1), :run_out(1, 0),
    :pull(none, good_sample()), :wash_up(true, true),
  ])
  click_each(tab, [
    "Next timer", "Clean rub on pile A", "Begin pass 2", "The plates are hung",
    "Clean rub on pile B", "Load pile B", "It's loaded",
  ])

  advice = "No pile is ready for this pass. "
    + "For a fault that's found late, use Hold sheets on pile A instead."
  expect advice_on_failing(tab, "8").ends_with(advice)
  click_each(tab, ["Wash up early", "End the pass", "Begin pass 2", "The plates are hung"])
  click_each(tab, ["Load pile A", "It's loaded"])
  expect advice_on_failing(tab, "8")
    .ends_with("{advice} Pile A is in make-ready, so use Wash up early first.")
}

test "the advice for a late fault names the rest of a pile that was stopped on a later pass" {
  tab = loaded_for_the_back([:pull(1000, good_sample()), :run_out(0, 0)])
  make_ready(tab)
  pull(tab, "600", [("Black", "1.70")])
  stop(tab, "A", 600)
  click_each(tab, ["Load pile B", "It's loaded"])
  expect advice_on_failing(tab, "7").ends_with(
    "use Hold sheets on piles A and B instead. Pile B is printing, so stop it or run it out first. "
      + "If you stop it, hold sheets in its rest too."
  )
}

test "the advice for a late fault names the rest of a rest, in the shop's second job" {
  var journal = Journal()
  for _ in 0..2 { _ = journal.add_job(two_sided_notice()) }
  journal.record(0, [:issue(0, 700)], Clock.now())
  front: List<Operation> = [:pull(1000, good_sample()), :run_out(0, 0), :wash_up(false, false)]
  journal.record(1, ready_to_print() + front, Clock.now())
  tab = open_shop(journal)
  tab.visit("/?job=4102")
  load_for_the_back(tab)
  make_ready(tab)
  pull(tab, "600", [("Black", "1.70")])
  stop(tab, "A", 600)
  click_each(tab, ["Load pile B", "It's loaded"])
  pull(tab, "100", [("Black", "1.70")])
  stop(tab, "B", 100)

  correct(tab, "7", [("Visible defect", "Slur")])
  expect dismiss_refusal(tab).ends_with("use Hold sheets on piles A, B and C instead.")
  to_docket(tab)
  expect counts(tab) == [600, 100, 300].map(good => "{good} good · 0 held · 0 spoiled")
}

test "the advice for a late fault can be followed in make-ready, and leaves out a white rest" {
  tab = loaded_for_the_back([:pull(800, good_sample()), :stop(0, 1, 800, 0, "Rush job")])
  expect advice_on_failing(tab, "7").ends_with(
    "use Hold sheets on pile A instead. Pile A is in make-ready, so use Wash up early first."
  )
  click_each(tab, ["Wash up early", "End the pass", "Hold sheets in pile A"])
  tab.type("Sheets to hold", "800")
  tab.type("Reason for the hold", "Slur")
  tab.click("Hold them")
  expect counts(tab) == ["0 good · 800 held · 0 spoiled", "200 good · 0 held · 0 spoiled"]
}

// The failed pull on pile B would reach back into pile A. It holds no more of B than it did.
test "striking out a good pull names the pile in which the next pull would then hold more" {
  tab = loaded_for_the_back([
    :pull(1000, good_sample()), :run_out(0, 0), :issue(1, 100), :load(1), :run_out(1, 0),
    :pull(none, bad_sample()), :sort(1, 100, 0),
  ])
  correct(tab, "7", [], button: "Strike it out")
  expect tab.has_text(css("dialog .alert"), "use Hold sheets on pile A instead.")
}

test "the advice for a late fault goes by another tab's work, even if this one hasn't heard of it" {
  (tab, other) = (open_tab("/"), open_tab("/", browser: "other"))
  stop(other, "B", 200)
  tab.store(:unsent, "pressroom", other.stored(:unsent, "pressroom"), is_heard: false)
  expect advice_on_failing(tab, "14").ends_with("use Hold sheets on piles B and D instead.")
}

test "on a closed job, a pull that can't be failed points to a note" {
  tab = open_at_printing(front_twice_notice(), [
    :run_out(0, 0), :pull(none, good_sample()), :wash_up(true, true),
  ])
  click_each(tab, ["Next timer", "Clean rub on pile A", "Begin pass 2"])
  click_each(tab, ["Wash up early", "End the pass"])
  call_off(tab)
  tab.click("Job record")
  begin_correcting(tab, "8")
  tab.type(css("dialog select"), "Scumming")
  tab.click("Record the correction")
  expect tab.texts(css("dialog .alert")) == [
    "Then entry 12 couldn't have happened. No pile is ready for this pass. "
      + "The job is closed, so add a note instead.",
  ]
}

test "an entry can be struck out and restored, and every version stays" {
  tab = open_tab(winter_menu)
  tab.click("Clean rub on pile A")
  tab.click("Job record")
  tab.click("Correct entry 13")
  tab.click("Strike it out")
  expect tab.is_visible("Give a reason for the correction.")
  tab.type("Reason", "Wrong pile")
  tab.click("Strike it out")
  to_docket(tab)
  expect tab.is_visible("Rub check due")

  tab.click("Job record")
  begin_correcting(tab, "13.1")
  tab.click("Restore the entry")
  expect last_rows(tab, 3) == [
    "Rub check on pile A passed |  |  |  | ",
    "Struck out Correction: Wrong pile |  |  |  | ",
    "Rub check on pile A passed Correction: Misread | 828 | 0 | 152 | -70",
  ]
}

test "restoring an entry doesn't bring back a figure that had been corrected" {
  tab = open_tab(winter_menu)
  correct(tab, "9", [("Register, mm out", "0.01")])
  corrected = last_rows(tab, 4)[0]
  correct(tab, "9.1", [], button: "Strike it out")
  correct(tab, "9.2", [], button: "Restore the entry")
  expect corrected.contains("passed: 0.01 mm") and last_rows(tab, 4)[0] == corrected
}

fn set_tolerances(tab: BrowserTab, register: Str, density: Str) {
  tab.click("Tolerances")
  tab.type("Register, up to mm", register)
  tab.type("Density, either way", density)
  tab.click("Save")
}

// Entry 57 was judged by the usual tolerances, and entry 59 by ones that have since been replaced.
test "a correction shows, and is judged by, the tolerances of its entry's time" {
  tab = open_tab("/")
  set_tolerances(tab, "0.06", "0.02")
  pull(tab, "200", [("Black", "1.70"), ("Cyan", "1.40")])
  set_tolerances(tab, "0.30", "0.20")

  begin_correcting(tab, "57")
  expect tab.texts(css("dialog .gauge + small")) == ["Up to 0.10 mm", "1.70 ±0.07", "1.40 ±0.07"]
  tab.click("Cancel")

  begin_correcting(tab, "59")
  expect tab.texts(css("dialog .gauge + small")) == ["Up to 0.06 mm", "1.70 ±0.02", "1.40 ±0.02"]
  tab.type(css(`dialog [aria-label="Cyan density"]`), "1.43")
  expect tab.is_visible("Too heavy for 1.40")
  tab.click("Record the correction")
  expect in_hand(tab) == "3,096 good + 232 held + 222 spoiled = 3,550 issued"
  expect tab.is_visible("Pull at 200 failed: 0.05 mm, Black 1.70, Cyan 1.43. 40 sheets held")

  begin_correcting(tab, "59.1")
  expect tab.texts(css("dialog .gauge + small"))[..2] == ["Up to 0.06 mm", "1.70 ±0.02"]
}

test "an entry with no figures can be struck out, which reopens a job that was called off" {
  tab = open_tab(winter_menu)
  call_off(tab)
  expect tab.is_visible("Canceled")
  tab.click("Job record")
  begin_correcting(tab, "13")
  tab.click("Strike it out")
  expect not tab.is_visible("Canceled") and tab.texts(css("del")) == ["Job canceled"]
}

test "a correction that contradicts another job's entry names that job" {
  tab = open_tab(winter_menu)
  tab.click("Job record")
  begin_correcting(tab, "12")
  tab.click("Strike it out")
  expect tab.has_text(css("dialog .alert"), "Then entry 4 of Harbor Festival program couldn't")
}

test "an entry and its correction each have their own time, by the shop clock" {
  tab = open_tab(winter_menu)
  tab.click("+1 hour")
  tab.click("Clean rub on pile A")
  tab.click("+10 min")
  tab.click("Job record")
  begin_correcting(tab, "13")
  tab.click("Strike it out")
  expect tab.texts(css("tbody tr:nth-last-child(-n + 2) > :nth-child(2)"))
    == ["Mar 1, 10:00 AM", "Mar 1, 10:10 AM"]
}

test "a tab that hasn't heard of another's correction is shown it, and can then add to it" {
  (tab, other) = (open_tab(winter_menu), open_tab(winter_menu, browser: "other"))
  for (window, sheets) in [(tab, "1000"), (other, "990")] {
    window.click("Job record")
    begin_correcting(window, "1")
    window.type("Sheets issued", sheets)
  }

  other.click("Record the correction")
  tab.store(:unsent, "pressroom", other.stored(:unsent, "pressroom"), is_heard: false)
  tab.click("Record the correction")
  expect tab.is_visible("This has been changed in another tab. Cancel, and open it again.")
  tab.click("Cancel")
  begin_correcting(tab, "1.1")
  tab.type("Sheets issued", "1000")
  tab.click("Record the correction")
  expect tab.texts(css("del")) == ["Issued 980 sheets as pile A", "Issued 990 sheets as pile A"]
  expect in_hand(tab) == "848 good + 0 held + 152 spoiled = 1,000 issued"
}
