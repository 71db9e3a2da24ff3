// Each ink stays in the unit that the docket named, whatever is corrected afterward.
import test_tabs { BrowserTab, css }
import ../rules/examples { notice }
import ../rules/journal { Journal }
import ../rules/ticket { Pass, Ticket }
import ../steps { click_each, make_ready, open_shop, pull, run_out }

with test_tabs

// Each job has a pile of 1,000.
fn open_jobs(jobs: [List<Pass>]) -> BrowserTab {
  var journal = Journal()
  for passes in jobs {
    id = journal.add_job(Ticket { ..notice(), passes })
    journal.record(id, [:issue(0, 1000)], Clock.now())
  }

  open_shop(journal)
}

fn units(tab: BrowserTab) -> List<Text> { tab.texts(css(".units li")) }

fn plates(tab: BrowserTab) -> List<Text> { tab.texts(css(".plates li:not(:last-child)")) }

// `boxes` are the ones to tick or untick.
fn correct_wash_up(tab: BrowserTab, number: Str, boxes: [Str]) {
  click_each(tab, ["Job record", "Correct entry {number}"])
  click_each(tab, boxes)
  tab.type("Reason", "Wrong box")
  click_each(tab, ["Record the correction", "Docket and piles"])
}

// Entry 9 is the wash-up that left Black in unit 1.
fn printing_green_beside_black() -> BrowserTab {
  (black, green) = (Pass { side: :front, ink: :black }, Pass { side: :back, ink: :green })
  tab = open_jobs([[black, green], [Pass { ..green, side: :front }]])
  click_each(tab, ["Begin pass 1", "The plates are hung", "Load pile A", "It's loaded"])
  make_ready(tab)
  run_out(tab, "A")
  pull(tab, "", [("Black", "1.70")])
  click_each(tab, ["End the pass", "+1 hour", "+1 hour", "Clean rub on pile A", "Begin pass 2"])
  expect plates(tab)[1] == "Unit 2: ink up with Green, and hang its plate."
  click_each(tab, ["The plates are hung", "Turn and load pile A", "It's turned and loaded"])
  make_ready(tab, ink: "Green", density: "1.25")
  tab
}

fn finish_and_wash_unit_2(tab: BrowserTab) {
  run_out(tab, "A")
  pull(tab, "", [("Green", "1.25")])
  click_each(tab, ["Wash unit 2", "End the pass"])
}

test "correcting an earlier wash-up doesn't bring back an ink that was washed out" {
  tab = printing_green_beside_black()
  finish_and_wash_unit_2(tab)
  correct_wash_up(tab, "9", ["Wash unit 1"])
  expect units(tab) == ["Unit 1 Clean", "Unit 2 Clean"]
  tab.reload()
  expect units(tab) == ["Unit 1 Clean", "Unit 2 Clean"]
  tab.visit("/?job=4102")
  tab.click("Begin pass 1")
  expect plates(tab) == ["Unit 1: ink up with Green, and hang its plate.", "Unit 2: not used."]
}

test "correcting an earlier wash-up doesn't move the ink that's printing" {
  tab = printing_green_beside_black()
  correct_wash_up(tab, "9", ["Wash unit 1"])
  expect units(tab) == ["Unit 1 Clean", "Unit 2 Green"]
  finish_and_wash_unit_2(tab)
  expect units(tab) == ["Unit 1 Clean", "Unit 2 Clean"]
}
