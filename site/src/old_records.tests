// An operator's entries are judged again each time that the page opens, by the ink targets, usual
// tolerances and rules that it has then. If one of these tests fails, a change would rejudge or
// lose real records. Don't edit the saved text to match: have the change apply only to later
// entries.
import test_tabs { BrowserTab, css, open_blank_tab, open_tab, wait }
import ./steps { click_each, correct, in_hand, pull, sort }

with test_tabs

// This has every kind of entry, correction, defect and turn. Each ink is read at both edges of its
// tolerance, and the first job's piles are rubbed just as their timers end.
const saved: Str = embed "old_records/2027-01.json"

// Each row is a job, an entry's number and wording, and the good, held, spoiled and spare sheets.
const expected_rows: Str = embed "old_records/2027-01.txt"

// Under the first edition, a pull at 200 failed, 190 sheets were saved, and a pull at 220 failed.
const sorted_between_failures: Str = embed "old_records/2027-01-sorted.json"

// This has each kind of entry, and each rule for which sheets are held, that came with that
// edition.
const second_edition: Str = embed "old_records/second-edition.json"

// A pile is stopped, and so is its rest. Stops came later in the second edition.
const stops: Str = embed "old_records/stops.json"

// Part of a pile goes back to stock, and then the rest that a stop left. Returns came after stops.
const returns: Str = embed "old_records/returns.json"

// Green's plates name unit 2, and the wash-up before them was then corrected to empty unit 1.
const plates: Str = embed "old_records/plates.json"

const unreadable = "The saved record couldn't be read, so these are the sample jobs."

fn open_saved(text: Str) -> BrowserTab {
  tab = open_blank_tab()
  tab.store(:local, "pressroom", text)
  tab.visit("/")
  tab
}

fn rows_of(tab: BrowserTab, job: Int) -> List<Text> {
  tab.visit("/?job={job}")
  tab.click(css("[role=tab]", text: "Job record"))
  cells = tab.texts(css("tbody tr > :nth-child(-n + 7):not(:nth-child(2))"))
  List.filled_by(
    cells.size / 6,
    row => "{job} | " + cells[row * 6..row * 6 + 6].filter(cell => cell != "").join(" | "),
  )
}

fn old_rows_of(job: Int) -> List<Text> {
  expected_rows.lines().filter(row => row.starts_with("{job}")).map(row => Text(row))
}

test "an old record has the verdicts and counts that it was saved with" {
  job = each(4101, 4102, 4103)
  expect rows_of(open_saved(saved), job) == old_rows_of(job)
}

test "a record of the second edition has the counts that it was saved with" {
  failed = "failed: 0.05 mm, Black 1.50."
  rows = rows_of(open_saved(second_edition), 4101).map(row => Text(row.cut_last('|').0.trim()))
  expect rows[8..21] + [rows[23], rows[31]] == [
    "4101 | 9 | Pull at 200 {failed} 200 sheets held | 1,400 | 200 | 0",
    "4101 | 10 | Pull at 300 passed: 0.05 mm, Black 1.70 | 1,400 | 200 | 0",
    "4101 | 11 | Pull at 400 {failed} 100 sheets held | 1,300 | 300 | 0",
    "4101 | 12 | Sorted pile A: 150 saved, 20 spoiled | 1,450 | 130 | 20",
    "4101 | 13 | Wrote off 160 sheets of pile A, printed on this pass: Dropped | 1,290 | 130 | 180",
    "4101 | 14 | Wrote off 40 sheets of pile A, unprinted on this pass: Damp | 1,250 | 130 | 220",
    "4101 | 15 | Pull at 450 {failed} 140 sheets held | 1,110 | 270 | 220",
    "4101 | 16 | Sorted pile A: 270 saved, 0 spoiled | 1,380 | 0 | 220",
    "4101 | 17 | Pile A ran out, 0 sheets jammed | 1,380 | 0 | 220",
    "4101 | 18 | Pull at the end of the pile {failed} 650 sheets held | 730 | 650 | 220",
    "4101 | 19 | Sorted pile A: 650 saved, 0 spoiled | 1,380 | 0 | 220",
    "4101 | 20 | Held 140 sheets of pile A: Slur | 1,240 | 140 | 220",
    "4101 | 21 | Clock moved ahead 10 minutes | 1,240 | 140 | 220",
    "4101 | 24 | Pull at the end of the pile {failed} 1,140 sheets held | 100 | 1,280 | 220",
    "4101 | 32 | Pull at 50 {failed} 50 sheets held | 550 | 830 | 220",
  ]
}

test "a record with stops has the counts that it was saved with" {
  expect rows_of(open_saved(stops), 4101)[7..] == [
    "4101 | 8 | Pile A stopped at 450, 10 sheets jammed, 540 sheets to pile B: Plate cracked | 990 | 0 | 10 | 414",
    "4101 | 9 | Loaded pile B | 990 | 0 | 10 | 414",
    "4101 | 10 | Pile B stopped at 30, 0 sheets jammed, 510 sheets to pile C: Shift ended | 990 | 0 | 10 | 414",
    "4101 | 11 | Pull at the end of the pile failed: 0.05 mm, Black 1.50. 80 sheets held | 910 | 80 | 10 | 335",
    "4101 | 12 | Pass ended, both units washed | 910 | 80 | 10 | 277",
  ]
}

test "a record with returns has the counts that it was saved with" {
  tab = open_saved(returns)
  rows = rows_of(tab, 4101)
  expect rows[1..3] + rows[9..] == [
    "4101 | 2 | Returned 300 sheets of pile A to stock",
    "4101 | 2.1 | Returned 100 sheets of pile A to stock Correction: Miscounted | 1,000 | 0 | 0 | 361",
    "4101 | 9 | Wrote off 10 sheets of pile B: Torn | 990 | 0 | 10 | 418",
    "4101 | 10 | Returned 190 sheets of pile B to stock | 800 | 0 | 10 | 232",
  ]
  expect tab.is_visible("290 sheets returned to stock.")
}

test "a record whose plates name their units has its inks in those" {
  tab = open_saved(plates)
  expect tab.texts(css(".units li")) == ["Unit 1 Clean", "Unit 2 Green"]
  expect rows_of(tab, 4101).last()
    == "4101 | 12 | Plates hung and units inked | 1,000 | 0 | 0 | 430"
}

test "plates from before they named their units still take the first clean one" {
  tab = open_saved(plates.replace(`{"hang_plates_in":{"second":"green"}}`, `"hang_plates"`))
  expect tab.texts(css("h1")) == ["Notice"]
  expect tab.texts(css(".units li")) == ["Unit 1 Green", "Unit 2 Clean"]
}

test "old plates show on the docket, and are saved as they were when struck out and restored" {
  tab = open_saved(plates.replace(`{"hang_plates_in":{"second":"green"}}`, `"hang_plates"`))
  expect tab.texts(css(".logged span")) == ["Plates hung and units inked"]
  correct(tab, "12", [], button: "Strike it out")
  correct(tab, "12.1", [], button: "Restore the entry")
  expect tab.stored(:unsent, "pressroom") is some(text)
    and text.contains(`"original":"hang_plates"`)
    and text.contains(`"operation":"hang_plates"`)
    and text.contains(`{"hang_plates_in":{"first":"black"}}`)
}

test "the second edition has the first's ink targets" {
  relabeled = saved.replace(`{"job":0,`, `{"edition":"second","job":0,`)
  expect rows_of(open_saved(relabeled), 4101) == old_rows_of(4101)
}

// Pile A smeared at 4:11, and pile B ran out at 2:47, both under the usual tolerances.
test "an old record leaves the press, the timers and the clock as they were" {
  tab = open_saved(saved)
  expect tab.texts(css("h1")) == ["Hymn sheet"] and not tab.is_visible(unreadable)
  expect tab.texts(css("nav .badge"))[1..] == ["finished", "canceled"]
  expect tab.texts(css(".units li")) == ["Unit 1 Black", "Unit 2 Green"]
  expect tab.texts(css(".feeder p"))[0] == "Pile C · counter last read 100 of 300"
  expect tab.texts(css(".gate")).filter(gate => gate.starts_with("Timer"))
    == ["Timer ended 4:41 PM", "Timer ended 4:17 PM"]
  expect tab.is_visible("1h ahead")
}

test "an old record keeps its tickets, its times and the tolerances that it began with" {
  tab = open_saved(saved)
  tab.click("Gripper and guide edges of pile A")
  expect tab.has_text(css("dialog"), "Tumble end over end")

  _ = rows_of(tab, 4101)
  expect tab.is_visible("No. 4101 · Ellery Harbor Board · 80 lb matte")
  expect tab.texts(css("tbody tr:first-child > :nth-child(2)")) == ["Jan 7, 6:00 AM"]
  expect tab.texts(css(".record dd")).last()
    == "Register within 0.10 mm, density ±0.07, a pull every 10 min. "
      + "Drying 90 min, and 30 more after a smear. Each pass is allowed 60 sheets and 1.0%."
}

test "work goes on from an old record, and saving it again loses nothing" {
  tab = open_saved(saved)
  sort(tab, "A", 20, 5)
  tab.reload()
  expect in_hand(tab) == "712 good + 680 held + 108 spoiled = 1,500 issued"
  for job in 4101..=4103 { expect rows_of(tab, job).starts_with(old_rows_of(job)) }
}

test "old entries take no more room when they're saved again" {
  tab = open_saved(saved)
  tab.click("+10 min")
  expect tab.stored(:unsent, "pressroom") is some(text)
    and text != saved
    and text.size <= saved.size
}

test "an old pull doesn't hold sorted sheets again, but a new one after it does" {
  tab = open_saved(sorted_between_failures)
  expect in_hand(tab) == "970 good + 20 held + 10 spoiled = 1,000 issued"
  pull(tab, "240", [("Black", "1.50")])
  tab.reload()
  expect in_hand(tab) == "760 good + 230 held + 10 spoiled = 1,000 issued"
  expect tab.texts(css(".log .logged span"))[1..] == [
    "Pull at 220 failed: 0.05 mm, Black 1.50. 20 sheets held",
    "Pull at 240 failed: 0.05 mm, Black 1.50. 210 sheets held",
  ]
}

test "an old pull keeps its rule when it's corrected" {
  tab = open_saved(sorted_between_failures)
  tab.click("Correct entry 9")
  tab.type(css(`dialog [aria-label="Counter"]`), "230")
  tab.type("Reason", "Misread")
  tab.click("Record the correction")
  tab.reload()
  expect in_hand(tab) == "960 good + 30 held + 10 spoiled = 1,000 issued"
}

// With 40 more sheets of pile A left to print, the failed pull at entry 19 holds 40 more.
test "an old write-off from the feeder can be corrected to printed sheets" {
  tab = open_saved(saved)
  tab.click("Job record")
  tab.click("Correct entry 15")
  tab.type("Were they printed on this pass?", "Printed")
  tab.type("Reason", "From the delivery")
  tab.click("Record the correction")
  expect in_hand(tab) == "652 good + 745 held + 103 spoiled = 1,500 issued"
}

test "an old record is moved to where a crash can't undo it" {
  tab = open_saved(saved)
  expect tab.stored(:unsent, "pressroom") == saved and tab.stored_keys(:local) == []
}

test "an old record that there's no room to move is used where it is" {
  tab = open_blank_tab()
  tab.store(:local, "pressroom", saved)
  tab.set_storage_full(true)
  tab.visit("/")
  tab.set_storage_full(false)
  sort(tab, "A", 20, 5)
  tab.reload()
  expect in_hand(tab) == "712 good + 680 held + 108 spoiled = 1,500 issued"
}

test "a tab that had no room to move the record follows it when another tab does" {
  tab = open_blank_tab()
  tab.store(:local, "pressroom", saved)
  tab.set_storage_full(true)
  tab.visit("/")
  tab.set_storage_full(false)
  sort(open_tab("/"), "A", 20, 5)
  wait(1s)
  expect in_hand(tab) == "712 good + 680 held + 108 spoiled = 1,500 issued"
  expect tab.count(css("main > .alert")) == 0
}

test "what an old tab saves after the move neither replaces the record nor is erased" {
  tab = open_saved(saved)
  other = saved.replace("Hymn sheet", "Carol sheet")
  tab.store(:local, "pressroom", other)
  tab.reload()
  expect tab.texts(css("h1")) == ["Hymn sheet"] and tab.stored(:local, "pressroom") == other
}

test "a record that can't be read is kept, even once the samples have been worked on" {
  damaged = each(
    Text(saved.first_bytes(5000)),
    saved.replace("reflex_blue", "violet"),
    saved.replace("[0,1000]", "[0,10]"),
  )
  tab = open_saved(damaged)
  expect tab.is_visible(unreadable) and tab.stored(:unsent, "pressroom") == damaged
  sort(tab, "A", 1, 0)
  expect tab.stored(:unsent, "pressroom.unread") == damaged
}

test "the warning about an unreadable record outlasts a press of the clock" {
  tab = open_saved(saved.first_bytes(5000))
  tab.click("+10 min")
  expect tab.count(css("main > .alert")) == 1
}

test "every record that the page isn't using can be downloaded, whatever has been done since" {
  set_time_limit(120s)
  first = Text(saved.first_bytes(5000))
  tab = open_saved(first)
  var unused: List<Text> = [first]
  presses: List<List<Text>> = [
    [],
    ["+10 min"],
    ["Start over", "With an empty shop", "Erase everything"],
  ]
  click_each(tab, presses[each(0..3)])

  // A second record goes bad, and a tab of an old build saves a third.
  if each(false, true) {
    (second, third) = (saved.replace("reflex_blue", "violet"), Text(saved))
    tab.click("+10 min")
    tab.store(:unsent, "pressroom", second)
    tab.store(:local, "pressroom", third)
    tab.click("+10 min")
    unused.extend([second, third])
  }

  if each(false, true) { tab.reload() }
  tab.click("Download")
  expect tab.downloads().map(file => file.text()).sorted() == unused.sorted()
}

// A replay checks only an entry's latest version, so this one is believed.
test "a struck-out entry that names a pass which isn't on the ticket doesn't blank the record" {
  tab = open_saved(saved.replace(`{"sort":[1,50,0]}`, `{"begin":7}`))
  expect rows_of(tab, 4103).has("4103 | 27 | Began a pass that isn't on the ticket")
}

test "discarding what was set aside asks first, and keeps the jobs in use" {
  tab = open_saved(saved.first_bytes(5000))
  sort(tab, "A", 1, 0)
  for answer in ["Cancel", "Erase it"] {
    expect tab.stored(:unsent, "pressroom.unread") is not none
    tab.click("Discard")
    tab.click(answer)
  }

  expect tab.count(css("main > .alert")) == 0 and tab.stored_keys(:unsent) == ["pressroom"]
  tab.reload()
  expect in_hand(tab) == "3,137 good + 191 held + 222 spoiled = 3,550 issued"
}
