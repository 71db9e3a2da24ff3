import test_tabs { BrowserTab, css, open_tab, wait }
import ../rules/examples { front_twice_notice, good_sample, two_sided_notice }
import ../steps {
  call_off, click_each, correct, last_rows, open_at_printing, run_out, tide_tables, to_docket,
  winter_menu,
}

with test_tabs

fn moves_on_record(tab: BrowserTab, address: Str) -> List<Text> {
  tab.visit(address)
  _ = last_rows(tab, 0)
  tab.texts(css("td")).filter(cell => cell.starts_with("Clock"))
}

test "an hour taken off a timer is on the record and the printout, with no pencil" {
  tab = open_at_printing(front_twice_notice(), [])
  run_out(tab, "A")
  tab.click("+1 hour")
  expect tab.is_visible("Timer 30:00 left")
  tab.reload()
  expect last_rows(tab, 2) == [
    "Pile A ran out, 0 sheets jammed | 1,000 | 0 | 0 | 430",
    "Clock moved ahead 1 hour | 1,000 | 0 | 0 | 430",
  ]
  expect tab.is_visible("Correct entry 7") and not tab.is_visible("Correct entry 8")
  tab.set_printing(true)
  expect tab.is_visible("Clock moved ahead 1 hour")
}

// The program's pile has 73 minutes to go, and a smear gives the menu's 30.
test "each button's move goes to the jobs that were drying, whichever job is showing" {
  tab = open_tab(winter_menu)
  tab.click("Smeared rub on pile A")
  wait(5s)
  click_each(tab, ["+10 min", "Next timer", "+1 hour", "+10 min"])
  both: List<Text> = ["Clock moved ahead 10 minutes", "Clock moved ahead 19 minutes 55 seconds"]
  expect moves_on_record(tab, winter_menu) == both
  expect moves_on_record(tab, "/?job=4101") == both + ["Clock moved ahead 1 hour"]
  expect moves_on_record(tab, tide_tables) == []
}

test "a move goes by the timers and the clock that are saved, even if its tab hasn't heard of them" {
  (tab, other) = (open_tab("/"), open_tab(winter_menu, browser: "other"))
  click_each(other, ["+1 hour", "+1 hour", "Smeared rub on pile A"])
  tab.store(:unsent, "pressroom", other.stored(:unsent, "pressroom"), is_heard: false)
  tab.click("+10 min")
  expect moves_on_record(tab, winter_menu) == ["Clock moved ahead 10 minutes"]
  expect moves_on_record(tab, "/?job=4101")
    == ["Clock moved ahead 1 hour", "Clock moved ahead 1 hour"]
}

test "a move isn't recorded on a job that's called off, even once it's reopened" {
  tab = open_at_printing(two_sided_notice(), [
    :run_out(0, 0), :pull(none, good_sample()), :wash_up(false, false),
  ])
  call_off(tab)
  click_each(tab, ["+1 hour", "+1 hour"])
  correct(tab, "10", [], button: "Strike it out")
  expect moves_on_record(tab, "/") == []
  to_docket(tab)
  expect tab.texts(css(".gate"))[..2] == ["Timer ended 10:30 AM", "Rub check due"]
}
