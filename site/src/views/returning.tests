// Returning paper to stock, on a job of 500 that has been issued 1,000 sheets as pile A.
import test_tabs { BrowserTab, css, open_tab }
import ../rules/examples { black_plates, good_sample, ready_to_print }
import ../rules/operation { Operation }
import ../steps {
  call_off, click_each, correct, in_hand, issue, last_rows, load_for_the_back, make_ready,
  open_with_paper, preview, pull, refusal, run_out, sort, stop, to_docket,
}

with test_tabs

const field = "Sheets to return"

// Sets pile A up for pass 1, with no sheets used.
fn setting_up() -> List<Operation> { ready_to_print()[1..] }

fn opener(pile: Str) -> Text { "Return to stock from pile {pile}" }

fn send_back(tab: BrowserTab, pile: Str, sheets: Int) {
  tab.click(opener(pile))
  tab.type(field, "{sheets}")
  tab.click("Record the return")
}

// The texts at the top of a pile's card, and then its buttons.
fn card(tab: BrowserTab, pile: Str) -> List<Text> {
  tab.texts(css(`[aria-label="Pile ` + pile + `"] :is(.badge, .counts, button)`))
}

fn total_returned(tab: BrowserTab) -> List<Text> {
  tab.texts(css(".record dd")).filter(text => text.contains("returned"))
}

test "a whole pile goes back, and keeps its card and its letter" {
  tab = open_with_paper([])
  issue(tab, 200)
  expect tab.is_visible("557 sheets to spare")
  tab.click(opener("B"))
  expect tab.value(field) == "200" and preview(tab) == ["The job would have 361 sheets to spare."]
  tab.click("Record the return")
  expect in_hand(tab) == "1,000 good + 0 held + 0 spoiled = 1,000 issued"
  expect tab.is_visible("361 sheets to spare")
  expect card(tab, "B") == ["Returned to stock", "0 good · 0 held · 0 spoiled"]
  expect tab.attribute(css(`[aria-label="Pile B"] rect.good`), "height") == "0"

  issue(tab, 50)
  expect tab.texts(css(".pile h3")) == ["Pile A", "Pile B", "Pile C"]
}

test "part of a pile goes back, from one sheet up to what it has left" {
  tab = open_with_paper([])
  for (sheets, message) in [
    (0, "Enter at least one sheet."),
    (1001, "The pile doesn't have that many good sheets."),
  ] {
    send_back(tab, "A", sheets)
    expect refusal(tab) == message
    tab.click("Cancel")
  }

  send_back(tab, "A", 300)
  expect card(tab, "A")[..2] == ["Ready for pass 1", "700 good · 0 held · 0 spoiled"]
  expect in_hand(tab) == "700 good + 0 held + 0 spoiled = 700 issued"
  tab.click(opener("A"))
  expect tab.value(field) == "700"
  tab.type(field, "701")
  tab.click("Record the return")
  expect refusal(tab) == "The pile doesn't have that many good sheets."
}

// Of 632 sheets, pass 1 would spoil 60 + 6, and pass 2 would spoil 60 + 6 of the 566 left.
test "the form shows what a return would leave as it's typed, and records nothing" {
  tab = open_with_paper([])
  tab.click(opener("A"))
  for (typed, outcome) in [
    ("400", "be 31 sheets short"),
    ("300", "have 67 sheets to spare"),
    ("368", "have 0 sheets to spare"),
    ("369", "be 1 sheet short"),
    ("1000", "be 500 sheets short"),
  ] {
    tab.type(field, typed)
    expect preview(tab) == ["The job would {outcome}."]
  }

  for typed in ["0", "1001", ""] {
    tab.type(field, typed)
    expect preview(tab) is [hint] and hint.starts_with("Enter from 1 sheet")
  }

  tab.click("Cancel")
  expect in_hand(tab) == "1,000 good + 0 held + 0 spoiled = 1,000 issued"
}

test "a return may leave the job short, and the make-up then counts without it" {
  tab = open_with_paper([])
  send_back(tab, "A", 400)
  expect tab.texts(css(".verdict [role=status] > *"))
    == ["31 sheets short", "Making it up takes 32 sheets of new paper, put through every pass."]
}

test "returning the rest of a stopped pile lets the job finish" {
  tab = open_with_paper(
    setting_up()
      + [:pull(800, good_sample()), :stop(0, 1, 800, 0, "Order filled"), :wash_up(true, true)]
  )
  load_for_the_back(tab)
  make_ready(tab)
  run_out(tab, "A")
  pull(tab, "", [("Black", "1.70")])
  click_each(tab, ["End the pass", "Next timer", "Clean rub on pile A"])
  expect not tab.is_visible("Send to finishing")

  tab.click(opener("B"))
  expect preview(tab) == ["The job would have 300 sheets to spare."]
  tab.click("Record the return")
  expect in_hand(tab) == "800 good + 0 held + 0 spoiled = 800 issued"
  tab.click("Send to finishing")
  expect tab.is_visible("It went with 300 sheets to spare.")
  expect card(tab, "B") == ["Returned to stock", "0 good · 0 held · 0 spoiled"]
  tab.click("Job record")
  tab.set_printing(true)
  expect tab.is_visible("200 sheets returned to stock.")
}

test "a return isn't offered in the feeder, or after a pass" {
  tab = open_with_paper(setting_up())
  expect not card(tab, "A").has("Return to stock")
  run_out(tab, "A")
  expect not card(tab, "A").has("Return to stock")

  pull(tab, "", [("Black", "1.70")])
  tab.click("End the pass")
  load_for_the_back(tab)
  make_ready(tab)
  stop(tab, "A", 600)
  expect card(tab, "B") == [
    "Ready for pass 2",
    "400 good · 0 held · 0 spoiled",
    "Hold sheets",
    "Write off sheets",
    "Gripper and guide",
  ]
}

test "a return isn't offered on a closed job" {
  expect card(open_with_paper([]), "A").has("Return to stock")
  expect card(open_with_paper([:cancel]), "A") == ["Closed", "1,000 good · 0 held · 0 spoiled"]
}

test "a job whose paper has all gone back asks for paper as a new one does" {
  tab = open_with_paper([])
  send_back(tab, "A", 1000)
  expect in_hand(tab) == "0 good + 0 held + 0 spoiled = 0 issued"
  for text in ["No paper yet", "Issue the paper", "Waiting for paper", "no paper"] {
    expect tab.is_visible(text)
  }

  expect last_rows(tab, 2) == [
    "Issued 1,000 sheets as pile A | 1,000 | 0 | 0 | 361",
    "Returned 1,000 sheets of pile A to stock | 0 | 0 | 0 | -500",
  ]
}

test "the form opens at the good sheets of a pile that has held or spoiled ones" {
  tab = open_with_paper([:write_off(0, 50, "Torn"), :hold(0, 100, "Damp")])
  tab.click(opener("A"))
  expect tab.value(field) == "850"
  expect tab.has_text(css("dialog"), "until they're sorted. Its spoiled sheets stay on the job.")
  tab.click("Record the return")
  expect card(tab, "A")[..2] == ["Waiting to be sorted", "0 good · 100 held · 50 spoiled"]
  sort(tab, "A", 100, 0)
  send_back(tab, "A", 100)
  expect card(tab, "A") == ["Returned to stock", "0 good · 0 held · 50 spoiled"]
  expect in_hand(tab) == "0 good + 0 held + 50 spoiled = 50 issued"
}

test "a pile that's spoiled after part of it went back is used up" {
  tab = open_with_paper([:return_to_stock(0, 300), :write_off(0, 700, "Flooded")])
  expect card(tab, "A") == ["Used up", "0 good · 0 held · 700 spoiled"]
}

test "two tabs can't both return the same sheets" {
  (tab, other) = (open_with_paper([]), open_tab("/"))
  tab.click(opener("A"))
  send_back(other, "A", 600)
  tab.click("Record the return")
  expect refusal(tab) == "The pile doesn't have that many good sheets."
  expect in_hand(tab) == "400 good + 0 held + 0 spoiled = 400 issued"
}

test "a form that's open can't return a pile that another tab has loaded" {
  (tab, other) = (open_with_paper([:begin(0), black_plates]), open_tab("/"))
  tab.click(opener("A"))
  other.click("Load pile A")
  other.click("It's loaded")
  tab.click("Record the return")
  expect refusal(tab) == "A pile can't go back to stock while it's in the feeder."
}

test "the top of the record adds up the returns, if there are any" {
  tab = open_with_paper([:issue(1, 500)])
  tab.click("Job record")
  expect total_returned(tab) == []
  to_docket(tab)
  for (pile, sheets) in [("A", 600), ("B", 500), ("A", 1)] { send_back(tab, pile, sheets) }
  tab.click("Job record")
  expect total_returned(tab) == ["1,101 sheets returned to stock."]
}

test "a return can be corrected, struck out, and restored as it was corrected" {
  tab = open_with_paper([:return_to_stock(0, 300)])
  correct(tab, "2", [(field, "100")])
  expect in_hand(tab).ends_with("= 900 issued") and tab.is_visible("263 sheets to spare")
  tab.set_printing(true)
  expect total_returned(tab) == ["100 sheets returned to stock."]
  expect tab.texts(css("del")) == ["Returned 300 sheets of pile A to stock"]
  tab.set_printing(false)

  correct(tab, "2.1", [], button: "Strike it out")
  expect in_hand(tab).ends_with("= 1,000 issued") and total_returned(tab) == []
  correct(tab, "2.2", [], button: "Restore the entry")
  expect in_hand(tab).ends_with("= 900 issued")
  tab.reload()
  expect in_hand(tab).ends_with("= 900 issued")
}

// Entry 2 is the return, and entry 8 is the pull.
test "a correction can't return sheets that were printed, or that were never issued" {
  tab = open_with_paper(
    [Operation.return_to_stock(0, 300)] + setting_up() + [:pull(650, good_sample())]
  )
  correct(tab, "2", [(field, "351")])
  expect refusal(tab).starts_with("Then entry 8 couldn't have happened.")
  tab.click("Cancel")
  correct(tab, "1", [("Sheets issued", "200")])
  expect refusal(tab).starts_with("Then entry 2 couldn't have happened.")
  tab.click("Cancel")

  correct(tab, "2", [(field, "350")])
  to_docket(tab)
  expect card(tab, "A")[..2] == ["In the feeder", "650 good · 0 held · 0 spoiled"]
}

test "a pile that had all gone back can be printed once its return is struck out" {
  tab = open_with_paper([:return_to_stock(0, 1000)])
  correct(tab, "2", [], button: "Strike it out")
  to_docket(tab)
  expect card(tab, "A")[0] == "Ready for pass 1" and tab.is_visible("Begin pass 1")
}

test "a return can still be corrected once its job has been called off" {
  tab = open_with_paper([])
  send_back(tab, "A", 300)
  call_off(tab)
  correct(tab, "2", [(field, "900")])
  expect total_returned(tab) == ["900 sheets returned to stock."]
  expect in_hand(tab) == "100 good + 0 held + 0 spoiled = 100 issued"
}
