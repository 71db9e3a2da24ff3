import test_tabs { BrowserTab, css, open_tab }
import ../rules/examples { good_sample, leaflet }
import ../rules/operation { Operation }
import ../steps { open_job }

with test_tabs

// Where the gripper edge is from the top of the sheet, and the guide edge from its left.
fn edges(tab: BrowserTab, figure: Str) -> (Text?, Text?) {
  plan = "figure:{figure}-of-type"
  (tab.attribute(css("{plan} .gripper-edge"), "y1"), tab.attribute(css("{plan} .guide-edge"), "x1"))
}

test "a turn from side to side keeps the gripper edge, and moves the guide" {
  tab = open_tab("/")
  tab.click("Gripper and guide edges of pile C")
  expect tab.texts(css("figcaption"))
    == ["As it was last fed, front up", "As it goes in now, back up"]
  expect edges(tab, "first") == ("0", "0") and edges(tab, "last") == ("0", "100")
  expect tab.attribute(css("figure:first-of-type .side-guide"), "x") == "25"
  expect tab.attribute(css("figure:last-of-type .side-guide"), "x") == "224"
  expect tab.is_visible("Move the side guide to the gear side, where the guide edge now is.")

  // The front has its four inks, and the back is still white.
  expect tab.count(css("figure:first-of-type path")) == 4
  expect tab.count(css("figure:last-of-type path")) == 0
}

test "a second pass on the back needs no turn, and a wet pile is left alone" {
  tab = open_tab("/")
  tab.click("Gripper and guide edges of pile A")
  expect edges(tab, "first") == ("0", "100") and edges(tab, "last") == ("0", "100")
  expect tab.is_visible("Don't turn the pile. Keep its back face up.")
  expect tab.is_visible("Leave it where it is for now. The pile's drying timer hasn't ended.")
  expect tab.texts(css("dialog button")) == ["Close"]
}

test "loading a pile over one that's being printed warns that it will count as unprinted" {
  tab = open_job(leaflet(), [
    :issue(0, 700),
    :issue(1, 600),
    :begin(0),
    :hang_plates,
    :load(0),
    :check_register(0.05, 10),
    :read_inks(good_sample().inks, 20),
  ])
  tab.click("+10 min")
  tab.click("Gripper and guide edges of pile B")
  expect tab.is_visible("It's loaded") and tab.has_text(css("dialog"), "unprinted")
}

test "at every step, a form warns exactly when it would put the feeder's pile back" {
  work: List<Operation> = [
    :issue(0, 700), :issue(1, 600), :issue(2, 500), :begin(0), :hang_plates, :load(0),
    :check_register(0.05, 10), :read_inks(good_sample().inks, 20), :run_out(0, 0),
    :pull(none, good_sample()), :load(1),
  ]
  tab = open_job(leaflet(), work[..each(5, 6, 7, 8, 10, 11)])
  fed = tab.texts(css(".pile:has(.badge.primary) h3"))
  tab.click(each("Gripper and guide edges of pile C", "Wash up early"))
  expect tab.texts(css("dialog .alert")) == fed.map(
    pile => "{pile} will leave the feeder as unprinted, with no timer. If you've started it, run it out or stop it first."
  )
}
