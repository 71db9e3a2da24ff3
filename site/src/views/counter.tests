// The page takes the counter to start from zero at each load, and to leave out the make-ready.
import test_tabs { BrowserTab, css }
import ../rules/examples { two_sided_notice }
import ../steps { begin_stop, click_each, open_job, pull }

with test_tabs

fn docket_says(tab: BrowserTab, words: Str) -> Bool {
  tab.has_text(css("[aria-current=step]"), words)
}

// `place` is the docket or a dialog.
fn counter_leaves_out_make_ready(tab: BrowserTab, place: Str) -> Bool {
  tab.has_text(css(place + ` label:has([aria-label="Counter"])`), "leaves out the make-ready")
}

test "the docket says to zero the counter after the make-ready, and again for the next load" {
  tab = open_job(two_sided_notice(), [
    :issue(0, 1000), :issue(1, 500), :begin(0), :hang_plates, :load(0), :check_register(0.05, 20),
  ])
  expect docket_says(tab, "Zero the counter after the make-ready, before you print.")
  tab.type("Black density", "1.70")
  tab.type("Sheets used", "40")
  tab.click("Record the readings")
  expect docket_says(tab, "Zero the counter before you print pile A")
  expect docket_says(tab, "after the make-ready")

  expect counter_leaves_out_make_ready(tab, ".docket")
  pull(tab, "740", [("Black", "1.70")])
  begin_stop(tab, "A", 740)
  expect counter_leaves_out_make_ready(tab, "dialog")
  tab.type("Reason for the stop", "Rush job")
  tab.click("Record the stop")
  expect tab.texts(css(".counts")) == [
    "740 good · 0 held · 60 spoiled",
    "500 good · 0 held · 0 spoiled",
    "200 good · 0 held · 0 spoiled",
  ]

  for entry in [8, 9] {
    tab.click("Correct entry {entry}")
    expect counter_leaves_out_make_ready(tab, "dialog")
    tab.click("Cancel")
  }

  click_each(tab, ["Load pile B", "It's loaded"])
  expect docket_says(tab, "Zero the counter before you print pile B")
}
