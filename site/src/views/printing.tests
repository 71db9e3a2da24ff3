import test_tabs { BrowserTab, css, open_tab, wait }
import ../rules/examples {
  black_plates, front_twice_notice, good_sample, ready_to_print, two_sided_leaflet,
}
import ../rules/operation { Operation }
import ../rules/ticket { Ticket }
import ../steps {
  in_hand, last_rows, make_ready, open_at_printing, open_job, print_rest_of_pass, pull, run_out,
  sort, to_docket,
}

with test_tabs

test "a job goes from white paper, through a tumble, to finishing" {
  tab = open_job(Ticket { ..two_sided_leaflet(), turn: :tumble }, [
    :issue(0, 1300),
    :begin(0),
    black_plates,
    :load(0),
  ])
  make_ready(tab, density: "1.7", used: (10, 20))
  pull(tab, "1200", [("Black", "1.77")])
  run_out(tab, "A")
  pull(tab, "", [("Black", "1.78")])
  tab.click("End the pass")
  expect in_hand(tab) == "1,200 good + 70 held + 30 spoiled = 1,300 issued"

  tab.click("Next timer")
  tab.click("Clean rub on pile A")
  expect not tab.is_visible("Begin pass 2")
  sort(tab, "A", 50, 20)
  tab.click("Begin pass 2")
  tab.click("The plates are hung")
  tab.click("Turn and load pile A")
  expect tab.attribute(css("figure:last-of-type .gripper-edge"), "y1") == "70"
  expect tab.is_visible("Leave the side guide on the operator side.")
  tab.click("It's turned and loaded")
  make_ready(tab, density: "1.7", used: (10, 20))
  run_out(tab, "A")
  pull(tab, "", [("Black", "1.70")])
  tab.click("End the pass")

  expect not tab.is_visible("Send to finishing")
  tab.click("Next timer")
  tab.click("Clean rub on pile A")
  tab.click("Send to finishing")
  expect tab.is_visible("It went with 170 sheets to spare.")
}

test "the pull timer counts down, runs over, and starts again at each pull" {
  tab = open_tab("/")
  expect tab.attribute(css(".feeder progress"), "value") == "160"
  wait(5s)
  expect tab.is_visible("Next pull in 5:55")
  tab.click("+10 min")
  expect tab.is_visible("A pull is 4 min overdue")
  pull(tab, "700", [("Black", "1.70"), ("Cyan", "1.32")])
  expect tab.is_visible("Fix the fault, and pull again now")
  expect in_hand(tab) == "2,596 good + 732 held + 222 spoiled = 3,550 issued"
  pull(tab, "710", [("Black", "1.70"), ("Cyan", "1.40")])
  expect tab.texts(css(".feeder p"))
    == ["Pile B · counter last read 710 of 1,184", "Next pull in 10:00"]
}

test "a defect fails a pull, and isn't carried over to the next" {
  tab = open_tab("/")
  tab.type("Visible defect", "Slur")
  pull(tab, "200", [("Black", "1.70"), ("Cyan", "1.40")])
  pull(tab, "300", [("Black", "1.70"), ("Cyan", "1.40")])
  expect in_hand(tab) == "3,096 good + 232 held + 222 spoiled = 3,550 issued"
}

test "a counter that can't be right is refused, and the readings stay in the form" {
  tab = open_tab("/")
  (counter, message) = each(
    ("159", "The counter is lower than it was at the last pull."),
    ("160", "Nothing has been printed since the last pull."),
    ("1185", "The pile doesn't have that many sheets left."),
  )
  pull(tab, counter, [("Black", "1.70"), ("Cyan", "1.41")])
  expect tab.is_visible(message) and tab.value("Cyan density") == "1.41"
}

test "a wash-up leaves in the ink that isn't ticked" {
  tab = open_tab("/")
  expect not tab.is_visible("Wash up early")
  print_rest_of_pass(tab)
  tab.click("Wash unit 2")
  tab.click("End the pass")
  expect tab.texts(css(".units li")) == ["Unit 1 Black", "Unit 2 Clean"]
}

test "make-ready may use up a pile, and the pass may be given up" {
  tab = open_job(two_sided_leaflet(), [
    :issue(0, 20),
    :issue(1, 900),
    :begin(0),
    black_plates,
    :load(0),
    :check_register(1, 20),
  ])
  tab.click("Load pile B")
  tab.click("It's loaded")
  tab.click("Wash up early")
  tab.click("End the pass")
  expect tab.texts(css(".pile .badge")) == ["Used up", "Ready for pass 1"]
}

test "a half-typed pull is still there after a look at the record" {
  tab = open_tab("/")
  tab.type("Counter", "700")
  tab.type("Visible defect", "Slur")
  tab.click("Job record")
  to_docket(tab)
  expect tab.value("Counter") == "700" and tab.value("Visible defect") == "slur"
}

test "each of the docket's readings outlasts anything else that's opened on its job" {
  work: List<Operation> = [
    :issue(0, 1300), :begin(0), black_plates, :load(0), :check_register(0.05, 10),
    :read_inks(good_sample().inks, 20), :run_out(0, 0),
  ]
  done = each(4..=7)
  tab = open_job(two_sided_leaflet(), work[..done])
  field = if done == 4 { "Register, mm out" } else { "Black density" }
  tab.type(field, "1.25")
  for (away, back) in [
    ("Tolerances", "Save"), ("Correct entry 3", "Cancel"), ("Job record", "Docket and piles"),
  ] {
    tab.click(away)
    tab.click(back)
    expect tab.value(field) == "1.25"
  }
}

test "the docket doesn't ask for another pull once a pile's last sheet has been judged" {
  tab = open_tab("/")
  pull(tab, "1184", [("Black", "1.70"), ("Cyan", "1.32")])
  expect tab.texts(css(".feeder p")) == ["Pile B · counter last read 1,184 of 1,184"]
  expect tab.texts(css("nav small"))[0] == "No. 4101 · on press"
}

test "a second failed pull holds the sheets that were sorted after the first" {
  tab = open_at_printing(front_twice_notice(), [])
  tab.type("Visible defect", "Hickeys")
  pull(tab, "200", [("Black", "1.70")])
  sort(tab, "A", 190, 10)
  pull(tab, "220", [("Black", "1.50")])
  expect last_rows(tab, 1)[0]
    .starts_with("Pull at 220 failed: 0.05 mm, Black 1.50. 210 sheets held | 780 | 210 | 10 |")
}

test "the emptied fields aren't marked as wrong after a pull is recorded" {
  tab = open_at_printing(front_twice_notice(), [])
  pull(tab, "200", [("Black", "1.70")])
  expect tab.value("Counter") == "" and tab.count(css(":user-invalid")) == 0
}

// A reading of 1 fails each of these, so the docket stays at its step.
test "each form that stays open is left untouched by an entry, and keeps the focus" {
  forms: List<(Size, List<Text>, Text)> = [
    (4, ["Register, mm out", "Sheets used"], "Record the register"),
    (5, ["Black density", "Sheets used"], "Record the readings"),
    (6, ["Counter", "Register, mm out", "Black density"], "Record the pull"),
  ]
  (done, fields, button) = forms[each(0..3)]
  tab = open_job(front_twice_notice(), ready_to_print()[..done])
  for field in fields { tab.type(field, "1") }
  sender = each(button, fields[fields.size - 1])
  tab.press_in(sender, "enter")
  expect tab.is_focused(sender) and fields.all(field => tab.value(field) == "")
  tab.focus(fields[0])
  expect tab.count(css(":user-invalid")) == 0

  // Fields that really have been left out are still marked.
  tab.click(button)
  expect tab.count(css(":user-invalid")) == fields.size
}
