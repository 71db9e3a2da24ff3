// Stopping a pile partway, on a job of 500 whose pile of 1,000 is printing its first side.
import test_tabs { BrowserTab, css, open_tab }
import ../rules/examples { bad_sample, good_sample, two_sided_notice }
import ../steps {
  begin_stop, correct, counts, dismiss_refusal, in_hand, issue, last_rows, open_at_printing,
  preview, pull, stop, tide_tables, to_docket,
}

with test_tabs

fn stopped_at_450() -> BrowserTab {
  tab = open_at_printing(two_sided_notice(), [:pull(400, good_sample())])
  stop(tab, "A", 450, jammed: 10)
  tab
}

fn fail_pull_on_rest(tab: BrowserTab, counter: Str) {
  tab.click("Load pile B")
  tab.click("It's loaded")
  pull(tab, counter, [("Black", "1.50")])
}

test "a stop dries the printed part, readies the rest, and leaves a closing pull to take" {
  tab = stopped_at_450()
  expect counts(tab) == ["450 good · 0 held · 10 spoiled", "540 good · 0 held · 0 spoiled"]
  expect tab.texts(css(".pile .badge")) == ["Drying after pass 1", "Ready for pass 1"]
  expect tab.is_visible("Timer 1:30:00 left")
  expect tab.texts(css(".origin")) == ["From pile A"]
  expect in_hand(tab) == "990 good + 0 held + 10 spoiled = 1,000 issued"
  expect tab.is_visible("414 sheets to spare") and not tab.is_visible("Wash up early")

  pull(tab, "", [("Black", "1.70")])
  tab.click("Wash up early")
  tab.click("End the pass")
  expect tab.is_visible("356 sheets to spare")
}

test "a stop frees the press for another job, and its rest takes the next free letter" {
  tab = open_tab("/")
  stop(tab, "B", 160)
  tab.click("Wash up early")
  tab.click("End the pass")
  expect tab.texts(css(`[aria-label="Pile D"] header > :not(svg)`))
    == ["Pile D", "Ready for pass 3", "1,024 good · 0 held · 0 spoiled", "From pile B"]
  tab.visit(tide_tables)
  tab.click("Begin pass 1")
  expect tab.is_visible("Pass 1 of 2, front")
}

test "a failed pull on the rest reaches back into the printed part" {
  tab = stopped_at_450()
  fail_pull_on_rest(tab, "30")
  expect counts(tab) == ["400 good · 50 held · 10 spoiled", "510 good · 30 held · 0 spoiled"]
}

test "a stop at the last pull needs no closing one, and its sorted sheets can be held again" {
  tab = open_at_printing(two_sided_notice(), [:pull(200, bad_sample()), :sort(0, 150, 10)])
  stop(tab, "A", 200)
  expect counts(tab) == ["150 good · 40 held · 10 spoiled", "800 good · 0 held · 0 spoiled"]
  expect tab.is_visible("Wash up early")
  fail_pull_on_rest(tab, "20")
  expect counts(tab) == ["0 good · 190 held · 10 spoiled", "780 good · 20 held · 0 spoiled"]
}

// At 450, pass 1 would spoil 60 + 5 of the rest, and pass 2 would spoil 60 + 9 of the 925 left.
test "the form shows what a stop would cost as it's typed, and records nothing" {
  tab = open_at_printing(two_sided_notice(), [:pull(400, good_sample())])
  begin_stop(tab, "A", 450, jammed: 10)
  expect preview(tab) == [
    "Good sheets: 450 in pile A, and 540 in pile B.",
    "After a wash-up, if any closing pull passes, the job would have 356 sheets to spare.",
  ]
  tab.type("Sheets jammed", "372")
  expect preview(tab)[1].ends_with("would have 0 sheets to spare.")
  tab.type("Sheets jammed", "373")
  expect preview(tab)[1].ends_with("would be 1 sheet short.")
  for jammed in ["550", ""] {
    tab.type("Sheets jammed", jammed)
    expect preview(tab) is [hint] and hint.starts_with("Enter a counter")
  }

  tab.click("Cancel")
  expect counts(tab) == ["1,000 good · 0 held · 0 spoiled"]
}

// Pass 1 would spoil 60 + 8, and pass 2 would spoil 60 + 9.
test "the cost of a stop that needs no closing pull leaves out the held sheets" {
  tab = open_at_printing(two_sided_notice(), [:pull(200, bad_sample()), :sort(0, 150, 10)])
  begin_stop(tab, "A", 200)
  expect preview(tab)[0] == "Good sheets: 150 in pile A, and 800 in pile B."
  expect preview(tab)[1].ends_with("would have 313 sheets to spare.")
}

test "a stop that can't be right is refused, with what to do instead" {
  tab = open_at_printing(two_sided_notice(), [])
  before_pull = tab.stored(:unsent, "pressroom")
  stop(tab, "A", 0)
  expect dismiss_refusal(tab).contains("To put it back, load another pile, or use Wash up early")
  expect tab.stored(:unsent, "pressroom") == before_pull

  pull(tab, "400", [("Black", "1.70")])
  after_pull = tab.stored(:unsent, "pressroom")
  nothing_left =
    "That leaves nothing to print. If the pile has run out, record its run-out instead."
  for (counter, jammed, message) in [
    (399, 0, "The counter is lower than it was at the last pull."),
    (1000, 0, nothing_left),
    (1001, 0, nothing_left),
    (990, 10, nothing_left),
  ] {
    stop(tab, "A", counter, jammed: jammed)
    expect dismiss_refusal(tab) == message and tab.stored(:unsent, "pressroom") == after_pull
  }

  stop(tab, "A", 989, jammed: 10)
  expect counts(tab)[1] == "1 good · 0 held · 0 spoiled"
}

test "a tab that hasn't heard of a stop can't stop the pile again" {
  (tab, other) = (open_tab("/"), open_tab("/", browser: "other"))
  stop(other, "B", 200)
  theirs = other.stored(:unsent, "pressroom")
  tab.store(:unsent, "pressroom", theirs, is_heard: false)
  stop(tab, "B", 300)
  expect tab.stored(:unsent, "pressroom") == theirs and counts(tab) == counts(other)
}

test "correcting a stop works out both piles again, unless a later pull would be impossible" {
  tab = stopped_at_450()
  fail_pull_on_rest(tab, "30")

  // Entry 9 loaded pile B, and entry 10 is the pull at 30.
  correct(tab, "8", [("Counter", "961")])
  expect tab.has_text(css("dialog .alert"), "Then entry 10 couldn't have happened.")
  tab.click("Strike it out")
  expect tab.has_text(css("dialog .alert"), "Then entry 9 couldn't have happened.")
  tab.type("Counter", "500")
  tab.click("Record the correction")

  tab.reload()
  expect counts(tab) == ["400 good · 100 held · 10 spoiled", "460 good · 30 held · 0 spoiled"]
  tab.click("Job record")
  tab.set_printing(true)
  expect tab.texts(css("del"))
    == ["Pile A stopped at 450, 10 sheets jammed, 540 sheets to pile B: Plate cracked"]
  expect tab.is_visible(
    "Pile A stopped at 500, 10 sheets jammed, 490 sheets to pile B: Plate cracked"
  )
}

test "a stop's jam and reason can be corrected" {
  tab = stopped_at_450()
  correct(tab, "8", [("Sheets jammed", "1"), ("Reason for the stop", "Rush job")])
  to_docket(tab)
  expect counts(tab) == ["450 good · 0 held · 1 spoiled", "549 good · 0 held · 0 spoiled"]
  expect tab.texts(css(".log .logged span")).last()
    == "Pile A stopped at 450, 1 sheet jammed, 549 sheets to pile B: Rush job"
}

test "a stop follows a corrected issue, and can be struck out until there's a later pile" {
  tab = stopped_at_450()
  correct(tab, "1", [("Sheets issued", "900")])
  expect last_rows(tab, 1) == [
    "Pile A stopped at 450, 10 sheets jammed, 440 sheets to pile B: Plate cracked | 890 | 0 | 10 | 316",
  ]

  correct(tab, "8", [], button: "Strike it out")
  to_docket(tab)
  expect counts(tab) == ["900 good · 0 held · 0 spoiled"] and tab.count(css(".gate")) == 0
  expect tab.texts(css(".feeder p"))[0] == "Pile A · counter last read 400 of 900"

  correct(tab, "8.1", [], button: "Restore the entry")
  to_docket(tab)
  issue(tab, 200)
  expect tab.texts(css(`[aria-label="Pile C"] .counts`)) == ["200 good · 0 held · 0 spoiled"]
  correct(tab, "8.2", [], button: "Strike it out")
  expect tab.has_text(css("dialog .alert"), "Then entry 9 couldn't have happened.")
}

test "a superseded stop that no longer fits its pile has no count" {
  tab = stopped_at_450()
  correct(tab, "8", [("Counter", "400")])
  correct(tab, "1", [("Sheets issued", "420")])
  expect tab.texts(css("del")).last()
    == "Pile A stopped at 450, 10 sheets jammed, the rest to pile B: Plate cracked"
}
