import test_tabs { BrowserTab, css, open_tab, wait }
import ../rules/examples { front_twice_notice, good_sample }
import ../steps {
  counts, in_hand, last_rows, open_at_printing, open_job, pull, run_out, sort, winter_menu,
}

with test_tabs

fn first_pile(tab: BrowserTab) -> List<Text> {
  tab.texts(css(`[aria-label="Pile A"] .badge, [aria-label="Pile A"] .gate`))
}

fn hold(tab: BrowserTab, sheets: Int) {
  tab.click("Hold sheets in pile A")
  tab.type("Sheets to hold", "{sheets}")
  tab.type("Reason for the hold", "Scumming")
  tab.click("Hold them")
}

test "a pile is ready only once its timer, its rub check and its sort are all done" {
  tab = open_tab("/")
  expect counts(tab) == [
    "960 good · 52 held · 188 spoiled",
    "1,044 good · 140 held · 16 spoiled",
    "1,132 good · 0 held · 18 spoiled",
  ]
  expect first_pile(tab) == [
    "Drying after pass 3",
    "Timer 1:13:00 left",
    "Rub check when the timer ends",
    "Held 52 to sort",
  ]
  tab.click("+1 hour")
  tab.click("+10 min")
  wait(179s)
  expect first_pile(tab)[1] == "Timer 0:01 left" and not tab.is_visible("Clean rub on pile A")
  wait(1s)
  tab.click("Clean rub on pile A")
  sort(tab, "A", 40, 11)
  expect first_pile(tab)[0] == "Waiting after pass 3"
  sort(tab, "A", 1, 0)
  expect first_pile(tab)[0] == "Ready for pass 4"
  expect in_hand(tab) == "3,177 good + 140 held + 233 spoiled = 3,550 issued"
}

test "a smear restarts the timer, which outlasts a reload" {
  tab = open_tab(winter_menu)
  tab.click("Smeared rub on pile A")
  tab.click("+10 min")
  tab.reload()
  expect tab.attribute(css("progress"), "value") == "600"
  expect tab.attribute(css("progress"), "max") == "1800"
  expect first_pile(tab)[1..3] == ["Timer 20:00 left", "Rub check smeared, so try again later"]
}

test "Next timer goes to the pull that's due, and then to the end of the drying" {
  tab = open_tab("/")
  tab.click("Next timer")
  expect tab.is_visible("6m ahead")
  tab.click("Next timer")
  expect tab.is_visible("Clean rub on pile A") and tab.is_disabled("Next timer")
}

test "sorting more sheets than are held is refused" {
  tab = open_tab("/")
  before = in_hand(tab)
  sort(tab, "A", 50, 3)
  expect tab.is_visible("The pile doesn't have that many held sheets.")
  tab.click("Cancel")
  expect in_hand(tab) == before
}

test "two tabs can't both sort the same sheets" {
  (tab, other) = (open_tab("/"), open_tab("/"))
  tab.click("Sort held sheets in pile A")
  tab.type("Sheets saved", "52")
  tab.type("Sheets spoiled", "0")
  sort(other, "A", 0, 52)
  tab.click("Record the sort")
  expect tab.is_visible("The pile doesn't have that many held sheets.")
  expect in_hand(other) == "3,136 good + 140 held + 274 spoiled = 3,550 issued"
}

test "a write-off needs a cause, and lowers the pile's drawing" {
  tab = open_tab(winter_menu)
  tab.click("Write off sheets from pile A")
  tab.type("Sheets spoiled", "338")
  tab.type("Cause", "  ")
  tab.click("Write them off")
  expect tab.is_visible("Fill in every field.")
  tab.type("Cause", "Skid tipped")
  tab.click("Write them off")
  expect in_hand(tab) == "490 good + 0 held + 490 spoiled = 980 issued"
  expect tab.attribute(css("rect.good"), "height") == "17"
}

test "a write-off from the pile in the feeder shortens its run" {
  tab = open_tab("/")
  tab.click("Write off sheets from pile B")
  expect tab.texts(css("dialog p")) == [
    "Unprinted ones come out of the 1,024 sheets of pile B left in the feeder. "
      + "Printed ones come out of the 20 that a pull has counted and that are still good.",
  ]
  tab.type("Were they printed on this pass?", "Unprinted")
  tab.type("Sheets spoiled", "15")
  tab.type("Cause", "Bent corners")
  tab.click("Write them off")
  expect tab.texts(css(".feeder p"))[0] == "Pile B · counter last read 160 of 1,169"
  expect in_hand(tab) == "3,121 good + 192 held + 237 spoiled = 3,550 issued"
}

test "printed sheets are written off from the feeder's pile, and a correction can change their kind" {
  tab = open_at_printing(front_twice_notice(), [:pull(400, good_sample())])
  tab.click("Write off sheets from pile A")
  tab.type("Sheets spoiled", "401")
  tab.type("Cause", "Dropped")
  tab.click("Write them off")
  expect in_hand(tab) == "1,000 good + 0 held + 0 spoiled = 1,000 issued"
  tab.type("Were they printed on this pass?", "Printed")
  tab.click("Write them off")
  expect tab.has_text(css("dialog .alert"), "Take a pull first.")
  tab.type("Sheets spoiled", "100")
  tab.click("Write them off")
  expect tab.texts(css(".feeder p"))[0] == "Pile A · counter last read 400 of 1,000"
  run_out(tab, "A")
  pull(tab, "", [("Black", "1.50")])
  expect in_hand(tab) == "300 good + 600 held + 100 spoiled = 1,000 issued"

  tab.click("Job record")
  tab.click("Correct entry 8")
  expect tab.value("Were they printed on this pass?") == "true"
  tab.type("Were they printed on this pass?", "Unprinted")
  tab.type("Reason", "They were white")
  tab.click("Record the correction")
  expect in_hand(tab) == "400 good + 500 held + 100 spoiled = 1,000 issued"
  expect tab.texts(css("del")) == ["Wrote off 100 sheets of pile A, printed on this pass: Dropped"]
  expect tab.is_visible("Wrote off 100 sheets of pile A, unprinted on this pass: Dropped")
}

test "sheets that are held by hand stop the next pass until they're sorted, and no longer" {
  tab = open_at_printing(front_twice_notice(), [
    :run_out(0, 0), :pull(none, good_sample()), :wash_up(true, true),
  ])
  tab.click("Next timer")
  tab.click("Clean rub on pile A")
  for (sheets, message) in [
    (0, "Enter at least one sheet."),
    (1001, "The pile doesn't have that many good sheets."),
  ] {
    hold(tab, sheets)
    expect tab.is_visible(message)
    tab.click("Cancel")
  }

  hold(tab, 120)
  expect in_hand(tab) == "880 good + 120 held + 0 spoiled = 1,000 issued"
  expect first_pile(tab)
    == ["Waiting after pass 1", "Timer ended 10:30 AM", "Rub check passed", "Held 120 to sort"]
  expect not tab.is_visible("Begin pass 2")
  sort(tab, "A", 100, 20)
  expect in_hand(tab) == "980 good + 0 held + 20 spoiled = 1,000 issued"
  tab.click("Begin pass 2")
  expect tab.is_visible("Pass 2 of 2, front")
}

test "Hold sheets isn't offered on the pile in the feeder" {
  tab = open_tab("/")
  expect ["A", "B", "C"].filter(pile => tab.is_visible("Hold sheets in pile {pile}")) == ["A", "C"]
  run_out(tab, "B")
  expect tab.is_visible("Hold sheets in pile B")
}

test "a hold on white paper is on the record, and can be corrected and struck out" {
  tab = open_job(front_twice_notice(), [:issue(0, 1000)])
  hold(tab, 120)
  expect first_pile(tab) == ["Waiting to be sorted", "Held 120 to sort"]
  expect last_rows(tab, 1) == ["Held 120 sheets of pile A: Scumming | 880 | 120 | 0 | 243"]
  tab.click("Correct entry 2")
  tab.type("Sheets to hold", "20")
  tab.type("Reason", "Miscounted")
  tab.click("Record the correction")
  expect in_hand(tab) == "980 good + 20 held + 0 spoiled = 1,000 issued"
  tab.click("Correct entry 2.1")
  tab.type("Reason", "Wrong job")
  tab.click("Strike it out")
  expect in_hand(tab) == "1,000 good + 0 held + 0 spoiled = 1,000 issued"
  expect tab.texts(css("del"))
    == ["Held 120 sheets of pile A: Scumming", "Held 20 sheets of pile A: Scumming"]
}

test "a timer that starts between two ticks of the page's clock isn't cut short" {
  tab = open_tab(winter_menu)
  wait(500ms)
  tab.click("Smeared rub on pile A")
  wait(30m - 100ms)
  expect first_pile(tab)[1] == "Timer 0:01 left"
}

test "a tab that hasn't heard of a smear can't pass the pile, and says why" {
  (tab, other) = (open_tab(winter_menu), open_tab(winter_menu, browser: "other"))
  other.click("Smeared rub on pile A")
  tab.store(:unsent, "pressroom", other.stored(:unsent, "pressroom"), is_heard: false)
  tab.click("Clean rub on pile A")
  expect tab.is_visible("The pile's drying timer hasn't ended.")
  expect first_pile(tab)[0] == "Drying after pass 1"
}
