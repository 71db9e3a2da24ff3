import test_tabs { css, open_tab }
import ../rules/examples { two_sided_notice }
import ../steps {
  call_off, click_each, counts, in_hand, last_rows, open_at_printing, open_job, pull, run_out,
  seed_packets, winter_menu,
}

with test_tabs

// 132 sheets lose 60 and then 1 on pass 1. The 899 that go into pass 2 lose 69, which leaves 830.
test "a shortfall is made up with a pile that starts again at pass 1" {
  tab = open_tab(winter_menu)
  expect tab.is_visible("Making it up takes 132 sheets of new paper, put through every pass.")
  tab.click("Make it up")
  expect tab.value("Sheets") == "150" and tab.is_visible("That leaves 18 sheets to spare.")
  tab.type("Sheets", "131")
  expect tab.is_visible("That still leaves the job 1 sheet short.")
  tab.type("Sheets", "132")
  tab.click("Issue it")
  expect tab.is_visible("0 sheets to spare") and not tab.is_visible("Make it up")
  expect in_hand(tab) == "960 good + 0 held + 152 spoiled = 1,112 issued"
  expect tab.is_visible("Next is pass 1 of 2: Black + Warm red, front")
}

test "the customer may agree to a short delivery instead" {
  tab = open_tab(winter_menu)
  tab.click("Deliver short")
  tab.type("Agreed with", "Ms. Okafor")
  tab.click("Record the agreement")
  expect last_rows(tab, 1)
    == ["Order changed to 730 sheets, agreed with Ms. Okafor | 828 | 0 | 152 | 0"]
}

test "paper is shared among its piles without losing a sheet" {
  tab = open_tab(seed_packets)
  tab.click("Issue the paper")
  tab.type("Sheets", "2")
  tab.click("Issue it")
  expect tab.is_visible("That's more piles than sheets.")
  tab.type("Sheets", "2702")
  tab.click("Issue it")
  expect counts(tab).map(counts => Text(counts.cut(' ').0)) == ["901", "901", "900"]
}

test "new tolerances apply from now on" {
  tab = open_tab("/")
  tab.click("Tolerances")
  tab.type("Density, either way", "0.01")
  tab.type("Drying, minutes", "20")
  tab.type("Make-ready, sheets a pass", "100")
  tab.type("Running waste, % a pass", "0")
  tab.type("Minutes between pulls", "15")
  tab.type("After a smear, minutes", "7")
  tab.click("Save")
  expect tab.texts(css(".needed"))
    == ["3,000 ordered + 90 finishing + 100 for pass 4 = 3,190 needed"]
  expect tab.is_visible("Next pull in 11:00")

  // The earlier pulls had these same readings, and stay good.
  pull(tab, "200", [("Black", "1.72"), ("Cyan", "1.42")])
  expect in_hand(tab) == "3,096 good + 232 held + 222 spoiled = 3,550 issued"
  run_out(tab, "B")
  expect tab.is_visible("Timer 1:13:00 left") and tab.is_visible("Timer 20:00 left")
  tab.click("Next timer")
  tab.click("Smeared rub on pile B")
  expect tab.is_visible("Timer 7:00 left")

  tab.click("Job record")
  expect tab.has_text(css("dl"), "density ±0.01") and tab.has_text(css("dl"), "density ±0.07")
}

test "a job can be called off, unless it's on the press" {
  tab = open_tab("/")
  for address in ["/", winter_menu] {
    tab.visit(address)
    call_off(tab)
    expect tab.is_visible("Canceled") == (address == winter_menu)
  }
}

// Of 632 sheets, pass 1 would spoil 60 + 6, and pass 2 would spoil 60 + 6 of the 566 left.
test "an issue's form goes from short to spare at the sheet that covers the order" {
  tab = open_job(two_sided_notice(), [])
  tab.click("Issue paper")
  for (typed, outcome) in [
    ("631", "That still leaves the job 1 sheet short."),
    ("632", "That leaves 0 sheets to spare."),
    ("633", "That leaves 1 sheet to spare."),
  ] {
    tab.type("Sheets", typed)
    expect tab.texts(css("dialog .alert")) == [outcome]
    expect tab.count(css("dialog .alert.warning")) == if typed == "631" { 1 } else { 0 }
  }
}

test "the piles after Z are AA and AB" {
  tab = open_job(two_sided_notice(), [])
  tab.click("Issue paper")
  tab.type("Sheets", "2801")
  tab.type("Number of piles", "28")
  tab.click("Issue it")
  expect tab.texts(css(".pile h3"))[25..] == ["Pile Z", "Pile AA", "Pile AB"]
  expect counts(tab)[0] == "101 good · 0 held · 0 spoiled"
  expect counts(tab)[27] == "100 good · 0 held · 0 spoiled"
}

test "changing the minutes between pulls moves the timer that's running" {
  tab = open_at_printing(two_sided_notice(), [])
  click_each(tab, ["+10 min", "+10 min"])
  expect tab.is_visible("A pull is 10 min overdue")
  tab.click("Tolerances")
  tab.type("Minutes between pulls", "60")
  tab.click("Save")
  expect tab.is_visible("Next pull in 40:00")
}
