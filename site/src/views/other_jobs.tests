import test_tabs { css, open_tab }
import ../steps { print_rest_of_pass, seed_packets, tide_tables, winter_menu }

with test_tabs

test "the job that suits the loaded inks comes first, for as long as a pile is drying" {
  tab = open_tab("/")
  expect tab.texts(css(".best span")) == ["Tide tables, pass 1: Black + Cyan"]
  expect tab.texts(css(".meanwhile small")) == [
    "Black + Cyan loaded, nothing to wash. A pile is ready.",
    "None of its inks loaded, 1 unit to wash. No pile is ready yet.",
    "None of its inks loaded, 2 units to wash. It has no paper.",
  ]
  for _ in 0..2 { tab.click("+1 hour") }
  expect tab.count(css(".meanwhile")) == 0
}

test "a job that could start now comes before one with fewer washes that couldn't" {
  tab = open_tab(seed_packets)
  tab.click("Issue the paper")
  tab.click("Issue it")
  tab.visit("/")
  expect tab.texts(css(".meanwhile b")) == ["Tide tables", "Seed packets", "Winter menu"]
  tab.visit(winter_menu)
  tab.click("Clean rub on pile A")
  tab.visit("/")
  expect tab.texts(css(".meanwhile b")) == ["Tide tables", "Winter menu", "Seed packets"]
}

test "the suggested job goes on with the inks that were left in" {
  tab = open_tab("/")
  print_rest_of_pass(tab)
  tab.click("End the pass")
  tab.click(css(".best"))
  expect tab.address() == tide_tables
  tab.click("Begin pass 1")
  expect tab.texts(css(".plates li"))[..2] == [
    "Unit 1: Black is already in. Hang its plate.",
    "Unit 2: Cyan is already in. Hang its plate.",
  ]
}
