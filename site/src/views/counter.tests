// The page takes the counter to start from zero at each load, and to leave out the make-ready.
import test_tabs { BrowserTab, css }
import ../rules/examples { black_plates, good_sample, two_sided_notice }
import ../rules/operation { Operation }
import ../steps { begin_stop, click_each, counts, open_job, pull }

with test_tabs

fn docket_says(tab: BrowserTab, words: Str) -> Bool {
  tab.has_text(css("[aria-current=step]"), words)
}

// `place` is the docket or a dialog.
fn counter_leaves_out_make_ready(tab: BrowserTab, place: Str) -> Bool {
  tab.has_text(css(place + ` label:has([aria-label="Counter"])`), "leaves out the make-ready")
}

test "the docket says to zero the counter after the make-ready, and again for the next load" {
  tab = open_job(two_sided_notice(), [
    :issue(0, 1000),
    :issue(1, 500),
    :begin(0),
    black_plates,
    :load(0),
    :check_register(0.05, 20),
  ])
  expect docket_says(tab, "Zero the counter after the make-ready, before you print.")
  tab.type("Black density", "1.70")
  tab.type("Sheets used", "40")
  tab.click("Record the readings")
  expect docket_says(tab, "Zero the counter before you print pile A")
  expect docket_says(tab, "after the make-ready")

  expect counter_leaves_out_make_ready(tab, ".docket")
  pull(tab, "740", [("Black", "1.70")])
  begin_stop(tab, "A", 740)
  expect counter_leaves_out_make_ready(tab, "dialog")
  tab.type("Reason for the stop", "Rush job")
  tab.click("Record the stop")
  expect counts(tab) == [
    "740 good · 0 held · 60 spoiled",
    "500 good · 0 held · 0 spoiled",
    "200 good · 0 held · 0 spoiled",
  ]

  for entry in [8, 9] {
    tab.click("Correct entry {entry}")
    expect counter_leaves_out_make_ready(tab, "dialog")
    tab.click("Cancel")
  }

  click_each(tab, ["Load pile B", "It's loaded"])
  expect docket_says(tab, "Zero the counter before you print pile B")
}

// This has each way that a pile comes to be printed. Beside each step is the pile, if any, that's
// then about to print from a counter of zero.
fn loads() -> List<(Operation, Text?)> {
  (good, inks) = (good_sample(), good_sample().inks)
  [
    (:load(0), none), (:check_register(0.05, 20), none), (:read_inks(inks, 40), "A"),
    // Another pile takes the place of the one that had the make-ready.
    (:load(1), "B"), (:pull(100, good), none), (:stop(1, 2, 200, 0, "Jam"), none),
    // The rest goes back in, and its first pull judges only the pile before it.
    (:load(2), "C"), (:pull(0, good), "C"), (:pull(50, good), none), (:run_out(2, 0), none),
    (:pull(none, good), none), (:wash_up(false, false), none),
    // The pile that was put back has a second make-ready.
    (:begin(0), none), (black_plates, none), (:load(0), none), (:check_register(0.05, 0), none),
    (:read_inks(inks, 0), "A"), (:pull(1, good), none),
  ]
}

fn open_partway_through_loads(steps: Size) -> BrowserTab {
  start: List<Operation> = [:issue(0, 1000), :issue(1, 500), :begin(0), black_plates]
  open_job(two_sided_notice(), start + loads()[..steps].map(step => step.0))
}

test "each load is told to zero the counter, until a pull has counted some of it" {
  step = each(0..loads().size)
  tab = open_partway_through_loads(step + 1)
  if loads()[step].1 is some(pile) {
    expect docket_says(tab, "Zero the counter before you print pile {pile}")
  } else {
    expect not tab.has_text(css(".docket"), "Zero the counter before")
  }
}

test "every form that asks for a counter says that it leaves out the make-ready" {
  tab = open_partway_through_loads(loads().size)
  var counters = 0
  for button in [Text("Stop pile A"), "Pile A has run out"]
      + List.filled_by(4 + loads().size, entry => "Correct entry {entry + 1}") {
    if button == "Correct entry 1" { tab.click("Job record") }
    tab.click(button)
    if tab.count(css(`dialog [aria-label="Counter"]`)) > 0 {
      expect counter_leaves_out_make_ready(tab, "dialog")
      counters += 1
    }

    tab.click("Cancel")
  }

  // They're a new stop, a recorded one and four pulls.
  expect counters == 6
}
