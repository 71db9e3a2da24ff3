import test_tabs { BrowserTab, css, open_tab }
import ../rules/examples { black_plates, good_sample, two_sided_leaflet, two_sided_notice }
import ../rules/operation { Operation }
import ../rules/ticket { Ticket, Turn }
import ../steps {
  click_each, loaded_for_the_back, make_ready, open_at_printing, open_job, pull, run_out, stop,
}

with test_tabs

// Where the gripper edge is from the top of the sheet, and the guide edge from its left.
fn edges(tab: BrowserTab, figure: Str) -> (Text?, Text?) {
  plan = "figure:{figure}-of-type"
  (tab.attribute(css("{plan} .gripper-edge"), "y1"), tab.attribute(css("{plan} .guide-edge"), "x1"))
}

test "a turn from side to side keeps the gripper edge, and moves the guide" {
  tab = open_tab("/")
  tab.click("Gripper and guide edges of pile C")
  expect tab.texts(css("figcaption"))
    == ["As it was last fed, front up", "As it goes in now, back up"]
  expect edges(tab, "first") == ("0", "0") and edges(tab, "last") == ("0", "100")
  expect tab.attribute(css("figure:first-of-type .side-guide"), "x") == "25"
  expect tab.attribute(css("figure:last-of-type .side-guide"), "x") == "224"
  expect tab.is_visible("Move the side guide to the gear side, where the guide edge now is.")

  // The front has its four inks, and the back is still white.
  expect tab.count(css("figure:first-of-type path")) == 4
  expect tab.count(css("figure:last-of-type path")) == 0
}

test "a second pass on the back needs no turn, and a wet pile is left alone" {
  tab = open_tab("/")
  tab.click("Gripper and guide edges of pile A")
  expect edges(tab, "first") == ("0", "100") and edges(tab, "last") == ("0", "100")
  expect tab.is_visible("Don't turn the pile. Keep its back face up.")
  expect tab.is_visible("Leave it where it is for now. The pile's drying timer hasn't ended.")
  expect tab.texts(css("dialog button")) == ["Close"]
}

test "loading a pile over one that's being printed warns that it will count as unprinted" {
  tab = open_job(two_sided_leaflet(), [
    :issue(0, 700),
    :issue(1, 600),
    :begin(0),
    black_plates,
    :load(0),
    :check_register(0.05, 10),
    :read_inks(good_sample().inks, 20),
  ])
  tab.click("+10 min")
  tab.click("Gripper and guide edges of pile B")
  expect tab.is_visible("It's loaded") and tab.has_text(css("dialog"), "unprinted")
}

test "at every step, a form warns exactly when it would put the feeder's pile back" {
  work: List<Operation> = [
    :issue(0, 700), :issue(1, 600), :issue(2, 500), :begin(0), black_plates, :load(0),
    :check_register(0.05, 10), :read_inks(good_sample().inks, 20), :run_out(0, 0),
    :pull(none, good_sample()), :load(1),
  ]
  tab = open_job(two_sided_leaflet(), work[..each(5, 6, 7, 8, 10, 11)])
  fed = tab.texts(css(".pile:has(.badge.primary) h3"))
  tab.click(each("Gripper and guide edges of pile C", "Wash up early"))
  expect tab.texts(css("dialog .alert")) == fed.map(
    pile => "{pile} will leave the feeder as unprinted, with no timer. If you've started it, run it out or stop it first."
  )
}

fn whole_front() -> List<Operation> { [:run_out(0, 0), :pull(none, good_sample())] }

fn expect_already_turned_sideways(tab: BrowserTab) {
  expect tab.texts(css("dialog figcaption, .instructions li")) == [
    "As it lies and goes in, back up",
    "The pile is already turned the right way. Keep its back face up.",
    "Put the gripper edge toward the grippers.",
    "Set the side guide on the gear side.",
  ]
  expect edges(tab, "first") == ("0", "100")
}

test "the rest of a stopped pile needs no new rub or turn, and can be stopped again" {
  tab = loaded_for_the_back(whole_front())
  make_ready(tab)
  pull(tab, "600", [("Black", "1.70")])
  stop(tab, "A", 600)
  click_each(tab, ["Wash up early", "End the pass"])
  expect tab.texts(css(`[aria-label="Pile B"] :is(.badge, .counts, .gate)`)) == [
    "Ready for pass 2",
    "400 good · 0 held · 0 spoiled",
    "Timer ended 10:30 AM",
    "Rub check passed",
    "Held none",
  ]
  click_each(tab, ["Next timer", "Clean rub on pile A"])
  expect tab.is_visible("Ready for finishing") and not tab.is_visible("Send to finishing")

  click_each(tab, ["Begin pass 2", "The plates are hung", "Load pile B"])
  expect_already_turned_sideways(tab)
  tab.click("It's loaded")
  make_ready(tab)
  pull(tab, "100", [("Black", "1.70")])
  stop(tab, "B", 100)
  expect tab.texts(css(".pile :is(.badge, .counts, .origin)"))[2..] == [
    "Drying after pass 2", "100 good · 0 held · 0 spoiled", "From pile A",
    "Ready for pass 2", "300 good · 0 held · 0 spoiled", "From pile B",
  ]
  tab.click("Load pile C")
  expect_already_turned_sideways(tab)
}

test "a pile that was turned, and put back by a wash-up, isn't turned again" {
  turn = each(Turn.sideways, Turn.tumble)
  tab = loaded_for_the_back(whole_front(), turn: turn)
  click_each(tab, ["Wash up early", "End the pass", "Begin pass 2", "The plates are hung"])
  tab.click("Load pile A")
  expect tab.is_visible("It's loaded")
  if turn == :sideways {
    expect_already_turned_sideways(tab)
  } else {
    expect edges(tab, "first") == ("70", "0")
    expect tab.texts(css(".instructions li"))[1..]
      == ["Keep the old gripper edge at the tail.", "Set the side guide on the operator side."]
  }
}

test "only the piles that have been in the feeder are already turned" {
  tab = open_tab("/")
  stop(tab, "B", 160)
  expect tab.texts(css(".pile-choice button")) == ["Turn and load pile C", "Load pile D"]

  // Loading pile D puts pile C back.
  click_each(tab, ["Turn and load pile C", "It's turned and loaded"])
  click_each(tab, ["Gripper and guide edges of pile D", "It's loaded"])
  tab.click("Gripper and guide edges of pile C")
  expect_already_turned_sideways(tab)
}

test "once the rest has had its pass, it's turned for the next as usual" {
  front: List<Operation> = [
    :pull(400, good_sample()), :stop(0, 1, 450, 10, "Plate cracked"), :load(1), :run_out(1, 0),
    :pull(none, good_sample()), :wash_up(false, false),
  ]
  tab = open_at_printing(two_sided_notice(), front)
  click_each(tab, ["Next timer", "Clean rub on pile B", "Begin pass 2", "The plates are hung"])
  tab.click("Turn and load pile B")
  expect tab.is_visible("It's turned and loaded")
}

test "white paper that was put back was never turned" {
  tab = open_at_printing(two_sided_leaflet(), [:wash_up(false, false)])
  tab.click("Gripper and guide edges of pile A")
  expect tab.is_visible("Don't turn the pile. Keep its front face up.")
}

const wait_to_turn = "Don't turn the pile until you load it."

// Piles of 1,000 and 500 have had their front printed, and are still wet.
fn two_piles_printed(turn: Turn) -> BrowserTab {
  front: List<Operation> = [
    :run_out(0, 0), :issue(1, 500), :load(1), :run_out(1, 0), :pull(none, good_sample()),
    :wash_up(false, false),
  ]
  open_at_printing(Ticket { ..two_sided_notice(), turn }, front)
}

fn warnings_for(tab: BrowserTab, pile: Str) -> List<Text> {
  tab.click("Gripper and guide edges of pile {pile}")
  warnings = tab.texts(css("dialog .alert"))
  tab.press("escape")
  warnings
}

test "a pile isn't to be turned until it's loaded" {
  tab = two_piles_printed(:sideways)
  click_each(tab, ["Next timer", "Clean rub on pile A", "Clean rub on pile B"])
  expect warnings_for(tab, "A") == [wait_to_turn] and warnings_for(tab, "B") == [wait_to_turn]

  click_each(tab, ["Begin pass 2", "The plates are hung"])
  click_each(tab, ["Turn and load pile A", "It's turned and loaded"])
  make_ready(tab)
  pull(tab, "300", [("Black", "1.70")])
  expect warnings_for(tab, "B") == [wait_to_turn]

  run_out(tab, "A")
  expect warnings_for(tab, "B") == []
  tab.click("Gripper and guide edges of pile B")
  expect tab.is_visible("Turn the pile side to side, like a page, so that its back is face up.")
  expect tab.is_visible("It's turned and loaded")
}

// The page learns of a turn only from a load, so it mustn't ask for one at any other time.
test "at every step, a diagram that shows a turn can record it, or else says to wait" {
  set_time_limit(120s)
  tab = two_piles_printed(each(Turn.sideways, Turn.tumble))
  for step in [
    "+10 min", "Next timer", "Clean rub on pile A", "Begin pass 2", "The plates are hung",
    "Clean rub on pile B", "load", "set up", "pull", "stop", "pull", "Wash up early",
  ] {
    match step {
      "load" => click_each(tab, ["Turn and load pile A", "It's turned and loaded"])
      "set up" => make_ready(tab)
      "pull" => pull(tab, if tab.is_visible("Counter") { "300" } else { "" }, [("Black", "1.70")])
      "stop" => stop(tab, "A", 400)
      "Wash up early" => click_each(tab, [step, "End the pass"])
      else => tab.click(step)
    }

    for pile in ["A", "B", "C"] {
      if not tab.is_visible("Gripper and guide edges of pile {pile}") { continue }
      tab.click("Gripper and guide edges of pile {pile}")
      shows_turn = tab.count(css("dialog [data-turn]")) > 0
      can_load = tab.count(css("dialog form")) > 0
      expect tab.is_visible(wait_to_turn) == (shows_turn and not can_load)
      tab.press("escape")
    }
  }
}

test "a pile that's to be turned still says why it isn't ready" {
  tab = two_piles_printed(:tumble)
  expect warnings_for(tab, "A")
    == [wait_to_turn, "Leave it where it is for now. The pile's drying timer hasn't ended."]
}
