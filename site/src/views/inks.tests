// Each ink stays in the unit that the docket named, whatever is corrected afterward.
import random
import test_tabs { BrowserTab, css }
import ../rules/examples { front_twice_notice }
import ../rules/ink { Ink }
import ../rules/journal { Journal }
import ../rules/ticket { Pass, Ticket }
import ../steps { click_each, correct, make_ready, open_shop, pull, run_out, to_docket }

with test_tabs

// Each job has a pile of 1,000.
fn open_jobs(jobs: [List<Pass>]) -> BrowserTab {
  var journal = Journal()
  for passes in jobs {
    id = journal.add_job(Ticket { ..front_twice_notice(), passes })
    journal.record(id, [:issue(0, 1000)], Clock.now())
  }

  open_shop(journal)
}

fn units(tab: BrowserTab) -> List<Text> { tab.texts(css(".units li")) }

fn plates(tab: BrowserTab) -> List<Text> { tab.texts(css(".plates li:not(:last-child)")) }

// `boxes` are the ones to tick or untick.
fn correct_wash_up(tab: BrowserTab, number: Str, boxes: [Str]) {
  click_each(tab, ["Job record", "Correct entry {number}"])
  click_each(tab, boxes)
  tab.type("Reason", "Wrong box")
  click_each(tab, ["Record the correction", "Docket and piles"])
}

// Entry 9 is the wash-up that left Black in unit 1.
fn printing_green_beside_black() -> BrowserTab {
  (black, green) = (Pass { side: :front, ink: :black }, Pass { side: :back, ink: :green })
  tab = open_jobs([[black, green], [Pass { ..green, side: :front }]])
  click_each(tab, ["Begin pass 1", "The plates are hung", "Load pile A", "It's loaded"])
  make_ready(tab)
  run_out(tab, "A")
  pull(tab, "", [("Black", "1.70")])
  click_each(tab, ["End the pass", "+1 hour", "+1 hour", "Clean rub on pile A", "Begin pass 2"])
  expect plates(tab)[1] == "Unit 2: ink up with Green, and hang its plate."
  click_each(tab, ["The plates are hung", "Turn and load pile A", "It's turned and loaded"])
  make_ready(tab, ink: "Green", density: "1.25")
  tab
}

fn finish_and_wash_unit_2(tab: BrowserTab) {
  run_out(tab, "A")
  pull(tab, "", [("Green", "1.25")])
  click_each(tab, ["Wash unit 2", "End the pass"])
}

test "correcting an earlier wash-up doesn't bring back an ink that was washed out" {
  tab = printing_green_beside_black()
  finish_and_wash_unit_2(tab)
  correct_wash_up(tab, "9", ["Wash unit 1"])
  expect units(tab) == ["Unit 1 Clean", "Unit 2 Clean"]
  tab.reload()
  expect units(tab) == ["Unit 1 Clean", "Unit 2 Clean"]
  tab.visit("/?job=4102")
  tab.click("Begin pass 1")
  expect plates(tab) == ["Unit 1: ink up with Green, and hang its plate.", "Unit 2: not used."]
}

test "correcting an earlier wash-up doesn't move the ink that's printing" {
  tab = printing_green_beside_black()
  correct_wash_up(tab, "9", ["Wash unit 1"])
  expect units(tab) == ["Unit 1 Clean", "Unit 2 Green"]
  finish_and_wash_unit_2(tab)
  expect units(tab) == ["Unit 1 Clean", "Unit 2 Clean"]
}

// Black goes in unit 1 after unit 2 is said to have been washed, and then it turns out not to be.
test "if a correction leaves an ink in both units, the docket names one of them for its plate" {
  (black, cyan) = (Pass { side: :front, ink: :black }, Pass { side: :front, ink: :cyan })
  tab = open_jobs([[Pass { ..cyan, second_ink: :black }], [black]])
  click_each(tab, ["Begin pass 1", "The plates are hung", "Wash up early", "Wash unit 1"])
  click_each(tab, ["Wash unit 2", "End the pass"])
  go_to(tab, 1)
  click_each(tab, ["Begin pass 1", "The plates are hung", "Wash up early", "End the pass"])
  go_to(tab, 0)
  correct_wash_up(tab, "4", ["Wash unit 2"])
  expect units(tab) == ["Unit 1 Black", "Unit 2 Black"]
  go_to(tab, 1)
  tab.click("Begin pass 1")
  expect plates(tab)
    == ["Unit 1: Black is already in. Hang its plate.", "Unit 2: not used. Keep it off impression."]
}

// What the operator did for one job. `inked` has the ink that the docket named for each unit.
type Setup {
  inked: List<Ink?>,
  washed: List<Bool> = [false, false],
  plates_corrections: Int = 0,
  wash_up_corrections: Int = 0,
}

// The plates' corrections strike them out and restore them by turns.
fn Setup.is_struck(self) -> Bool { @plates_corrections % 2 == 1 }

fn on_the_press(setups: [Setup], unit: Size) -> Text {
  for _, setup in reverse setups {
    if setup.washed[unit] { break }
    if not setup.is_struck() and setup.inked[unit] is some(ink) {
      return "Unit {unit + 1} {ink.label}"
    }
  }

  "Unit {unit + 1} Clean"
}

fn line_number(entry: Int, corrections: Int) -> Text {
  if corrections == 0 { "{entry}" } else { "{entry}.{corrections}" }
}

// Entry 3 of each job is its plates, and entry 4 is its wash-up.
fn Setup.correct_somehow(edit self, tab: BrowserTab, has_washed_up: Bool, edit rng: random.Rng) {
  if has_washed_up and rng.below(4) > 0 {
    unit = rng.below(2)
    correct_wash_up(tab, line_number(4, @wash_up_corrections), ["Wash unit {unit + 1}"])
    @washed[unit] = not @washed[unit]
    @wash_up_corrections += 1
  } else {
    button = if @is_struck() { "Restore the entry" } else { "Strike it out" }
    correct(tab, line_number(3, @plates_corrections), [], button: button)
    @plates_corrections += 1
  }
}

fn go_to(tab: BrowserTab, job: Size) {
  tab.click(css("nav a:nth-of-type({job + 1})"))
  to_docket(tab)
}

fn random_pass(edit rng: random.Rng) -> Pass {
  var inks: List<Ink> = [:black, :cyan, :green]
  rng.shuffle(edit inks)
  Pass { side: :front, ink: inks[0], second_ink: if rng.below(3) == 0 { inks[1] } else { none } }
}

test "each unit has the last ink that the docket named for it, unless that was washed out" {
  set_time_limit(120s)
  var rng = random.new(u64(each(0..12))), setups = List<Setup>()
  passes = List.filled_by(4, _ => random_pass(edit rng))
  tab = open_jobs(passes.map(pass => List.filled(1, pass)))
  for job, pass in passes {
    go_to(tab, job)
    tab.click("Begin pass 1")
    inked = plates(tab).map(
      line => pass.inks().first_where(
        ink => line.contains("ink up with {ink.label}")
          or line.contains("{ink.label} is already in")
      )
    )
    expect pass.inks().all(ink => inked.count(it => it == ink) == 1)
    setups.push(Setup { inked })
    tab.click("The plates are hung")

    for has_washed_up in [false, true] {
      if has_washed_up {
        go_to(tab, job)
        tab.click("Wash up early")
        for unit in 0..2 {
          setups[job].washed[unit] = rng.below(3) == 0
          if setups[job].washed[unit] { tab.click("Wash unit {unit + 1}") }
        }

        tab.click("End the pass")
      }

      corrected = rng.below(job + 1)
      go_to(tab, corrected)
      setups[corrected].correct_somehow(tab, has_washed_up or corrected < job, edit rng)
      expect units(tab) == [on_the_press(setups, 0), on_the_press(setups, 1)]
    }
  }
}
