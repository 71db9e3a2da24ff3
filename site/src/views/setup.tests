import test_tabs { BrowserTab, css, open_tab }
import ../rules/examples { black_plates, good_sample, two_sided_leaflet }
import ../steps { in_hand, open_job, tide_tables }

with test_tabs

fn step(tab: BrowserTab) -> List<Text> { tab.texts(css("[aria-current=step] h3")) }

test "setting up goes step by step, and a bad reading costs its sheets and has to be repeated" {
  tab = open_job(two_sided_leaflet(), [:issue(0, 1300)])
  tab.click("Begin pass 1")
  expect tab.texts(css(".plates li"))[..2]
    == ["Unit 1: ink up with Black, and hang its plate.", "Unit 2: not used."]
  tab.click("The plates are hung")
  expect tab.texts(css(".units li")) == ["Unit 1 Black", "Unit 2 Clean"]
  tab.click("Load pile A")
  tab.click("Not yet")
  expect step(tab) == ["Paper"]
  tab.click("Load pile A")
  tab.click("It's loaded")

  for register in ["0.11", "0.1"] {
    expect step(tab) == ["Register"] and tab.value("Sheets used") == ""
    tab.type("Register, mm out", register)
    expect tab.is_visible("Over 0.10 mm") == (register == "0.11")
    tab.type("Sheets used", "20")
    tab.click("Record the register")
  }

  tab.type("Black density", "1.62")
  expect tab.is_visible("Too light for 1.70")
  expect tab.attribute(css(".needle"), "style") == "left: 22%;"
  tab.type("Sheets used", "140")
  tab.click("Record the readings")
  expect step(tab) == ["Ink readings"]
  expect tab.texts(css(".logged span")) == [
    "Plates hung and units inked",
    "Loaded pile A",
    "Register passed: 0.10 mm, 20 sheets used",
    "Ink readings failed: Black 1.62, 140 sheets used",
  ]
  expect in_hand(tab) == "1,120 good + 0 held + 180 spoiled = 1,300 issued"
  expect tab.is_visible("13 sheets short")
}

test "a half-filled form records nothing" {
  tab = open_job(two_sided_leaflet(), [:issue(0, 1300), :begin(0), black_plates, :load(0)])
  tab.type("Sheets used", "20")
  tab.click("Record the register")
  expect in_hand(tab) == "1,300 good + 0 held + 0 spoiled = 1,300 issued"
}

test "a job can't begin while another is on the press" {
  tab = open_tab(tide_tables)
  expect tab.is_visible("Harbor Festival program is on the press until its wash-up.")
  expect not tab.is_visible("Begin pass 1")
}

test "a make-up pile may be left behind, and the docket shows only the pass that's begun" {
  tab = open_job(two_sided_leaflet(), [
    :issue(0, 1300), :begin(0), black_plates, :load(0), :check_register(0.05, 10),
    :read_inks(good_sample().inks, 20), :run_out(0, 0), :pull(none, good_sample()),
    :wash_up(false, false), :issue(1, 200),
  ])
  tab.click("Next timer")
  tab.click("Clean rub on pile A")
  expect tab.is_visible("Begin pass 1")
  tab.click("Begin pass 2")
  expect tab.is_visible("Pass 2 of 2, back") and tab.texts(css(".logged span")) == []
  tab.click("The plates are hung")
  expect tab.texts(css(".pile-choice button")) == ["Turn and load pile A"]
}
