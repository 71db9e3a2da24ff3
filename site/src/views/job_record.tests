import test_tabs { css, open_tab }
import ../rules/examples { bad_sample, black_plates, two_sided_leaflet }
import ../rules/ticket { Ticket }
import ../steps { last_rows, open_job, seed_packets, winter_menu }

with test_tabs

// An A4 sheet between its margins, in pixels.
const paper_width = 688

test "the record has every entry, with the counts after it" {
  tab = open_tab("/")
  expect last_rows(tab, 5) == [
    "Pile A ran out, 6 sheets jammed |  |  |  | ",
    "Pile A ran out, 9 sheets jammed Correction: Found three more under the feedboard | 3,328 | 0 | 222 | 121",
    "Loaded pile B | 3,328 | 0 | 222 | 121",
    "Pull at 140 failed: hickeys, 0.05 mm, Black 1.72, Cyan 1.42. 192 sheets held | 3,136 | 192 | 222 | -67",
    "Pull at 160 passed: 0.05 mm, Black 1.72, Cyan 1.42 | 3,136 | 192 | 222 | -67",
  ]

  // There are 3 issues, 21 entries for each whole pass, 12 for the third, and a correction.
  expect tab.count(css("tbody tr")) == 58
}

test "a printout has the original of a corrected entry, and no controls" {
  tab = open_tab("/")
  _ = last_rows(tab, 1)
  tab.set_printing(true)
  expect tab.texts(css("del")) == ["Pile A ran out, 6 sheets jammed"]
  expect tab.is_visible("Issued 1,200 sheets as pile A") and tab.is_visible("Checked by")
  expect tab.texts(css("button")) == []
}

test "a note is the first entry on an empty record" {
  tab = open_tab(seed_packets)
  _ = last_rows(tab, 0)
  expect tab.is_visible("Nothing has been recorded yet.")
  tab.click("Add a note")
  tab.type("Note", "Kraft is due at noon")
  tab.click("Add the note")
  expect last_rows(tab, 1) == ["Note: Kraft is due at noon | 0 | 0 | 0 | -2,520"]
}

// The menu's second register check took its make-ready to 85 sheets, and past its allowance.
test "the chart shows the entry at which a job went short" {
  tab = open_tab(winter_menu)
  tab.click("Job record")
  expect tab.is_visible("Spare sheets, entry by entry: from 11 to -70")
  expect tab.count(css(".spare-chart rect")) == 11 and tab.count(css(".spare-chart .short")) == 7
  expect tab.attribute(css(".spare-chart svg"), "viewBox") == "0 -11 11 81"
  expect tab.attribute(css(".spare-chart rect:nth-of-type(4)"), "y") == "-11"
  expect tab.attribute(css(".spare-chart rect:nth-of-type(5)"), "height") == "13"
}

test "a long address in a note doesn't push the counts off the printout" {
  tab = open_tab(winter_menu)
  tab.click("Job record")
  tab.click("Add a note")
  tab.type("Note", "Proof at https://example.com/{"0a1b2c3d".repeat(12)}")
  tab.click("Add the note")
  tab.resize(paper_width, 1000)
  tab.set_printing(true)
  box = tab.bounding_box(css("table"))
  expect box.x + box.width <= F64(paper_width)
}

test "no cell is cut off, with the longest words and the largest counts, on screen or on paper" {
  word = "W".repeat(200)
  tab = open_job(Ticket { ..two_sided_leaflet(), order: 500_000, finishing: 1_000_000 }, [
    :note(word), :issue(0, 1_000_000), :issue(1, 1_000_000), :write_off(1, 1_000_000, word),
    :change_order(499_999, word), :begin(0), black_plates, :load(0), :check_register(0, 0),
    :read_inks(bad_sample().inks, 0), :pull(1_000_000, bad_sample()),
  ])
  tab.click("Job record")
  tab.click("Correct entry 1")
  tab.paste("Reason", word)
  tab.click("Strike it out")
  for (width, is_printing) in [(1280, false), (800, false), (360, false), (paper_width, true)] {
    tab.resize(width, 1000)
    tab.set_printing(is_printing)
    expect not tab.overflows_horizontally(css("html, tbody tr > :not(:last-child)"))
  }
}
