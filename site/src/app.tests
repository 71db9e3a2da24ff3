import test_tabs { css, open_tab }
import ./steps { click_each, in_hand, make_ready, pull, run_out, sort }

with test_tabs

// Passes 1 and 2 each spoiled 55 + 24, and pass 3 has spoiled 55 + 9. Pile A came off with 1,012
// sheets, which is 52 past its last good pull, and the pull that failed was at 140 in pile B.
test "the first visit shows the job on the press, and its sheets add up" {
  tab = open_tab("/")
  expect tab.texts(css("h1")) == ["Harbor Festival program"]
  expect tab.texts(css(".in-hand")) == ["3,136 good + 192 held + 222 spoiled = 3,550 issued"]

  // Pass 3 has 1,024 + 1,132 sheets to go, and pass 4 gets 3,114.
  expect tab.texts(css(".needed"))
    == ["3,000 ordered + 90 finishing + 22 for pass 3 + 91 for pass 4 = 3,203 needed"]
  expect tab.is_visible("67 sheets short")
  expect tab.is_visible("Sorting may cover it. Saving every held sheet would leave 123 to spare.")
  expect tab.texts(css(".units li")) == ["Unit 1 Black", "Unit 2 Cyan"]
}

test "the example in README.md runs as shown" {
  tab = open_tab("/")
  click_each(tab, ["Start over", "With an empty shop", "Erase everything", "New job"])
  tab.type("Title", "Notice")
  tab.type("Sheets ordered", "500")
  tab.type("Extra for finishing", "0")
  click_each(tab, ["Add a pass", "Save the ticket"])
  expect tab.is_visible("With spoilage on each pass, it takes 632 sheets.")
  tab.click("Issue the paper")
  tab.type("Sheets", "1,000")
  tab.click("Issue it")
  expect tab.is_visible("361 sheets to spare")

  click_each(tab, ["Begin pass 1", "The plates are hung", "Load pile A", "It's loaded"])
  make_ready(tab, used: (20, 40))
  pull(tab, "400", [("Black", "1.70")])
  pull(tab, "500", [("Black", "1.50")])
  expect in_hand(tab) == "840 good + 100 held + 60 spoiled = 1,000 issued"
  pull(tab, "520", [("Black", "1.70")])
  run_out(tab, "A")
  pull(tab, "", [("Black", "1.70")])
  click_each(tab, ["End the pass", "Next timer", "Clean rub on pile A"])
  sort(tab, "A", 90, 10)
  expect tab.is_visible("Ready for pass 2")

  click_each(tab, ["Begin pass 2", "The plates are hung"])
  click_each(tab, ["Turn and load pile A", "It's turned and loaded"])
  make_ready(tab, used: (20, 40))
  run_out(tab, "A")
  pull(tab, "", [("Black", "1.70")])
  click_each(tab, ["End the pass", "Next timer", "Clean rub on pile A", "Send to finishing"])
  expect in_hand(tab) == "870 good + 0 held + 130 spoiled = 1,000 issued"
  expect tab.is_visible("It went with 370 sheets to spare.")
}

test "the bars are drawn to one scale" {
  tab = open_tab("/")
  expect tab.attribute(css(".bar [data-shade=good]"), "style") == "width: 88.33%;"
  expect tab.attribute(css(".bar [data-shade=held]"), "style") == "width: 5.4%;"
  expect tab.attribute(css(".bar [data-shade=order]"), "style") == "width: 84.5%;"
  expect tab.attribute(css(".need-line"), "style") == "left: 90.22%;"
}

test "the list gives each job's standing, and leads to it" {
  tab = open_tab("/")
  expect tab.texts(css("nav .badge")) == ["67 short", "105 spare", "70 short", "no paper"]
  tab.click(css("nav strong", text: "Seed packets"))
  expect tab.is_visible("With spoilage on each pass, it takes 2,693 sheets.")
  tab.visit("/?job=7")
  expect tab.is_visible("There's no such job")
}

test "a saved record that breaks the rules isn't believed" {
  tab = open_tab("/")
  saved = tab.stored(:unsent, "pressroom") else panic("the first visit is saved")
  tab.store(:unsent, "pressroom", saved.replace("[0,980]", "[0,9]"))
  tab.reload()
  expect tab.is_visible("The saved record couldn't be read, so these are the sample jobs.")
}

test "the route shows how far each pass has come, and a new pile sets the first ones back" {
  tab = open_tab("/")
  expect tab.texts(css(".route small")) == ["printed", "printed", "on press", "to come"]
  tab.click("Issue paper")
  tab.type("Sheets", "300")
  tab.click("Issue it")
  expect tab.texts(css(".route small")) == ["3 of 4 piles", "3 of 4 piles", "on press", "to come"]
}

test "the docket and the record fit a phone" {
  tab = open_tab("/")
  tab.resize(360, 740)
  expect not tab.overflows_horizontally(css("html"))
  tab.click("Job record")
  expect not tab.overflows_horizontally(css("html"))
}

test "the list says when a pull or a rub check falls due" {
  tab = open_tab("/?job=4103")
  tab.click("Smeared rub on pile A")
  expect tab.texts(css("nav small"))[..3]
    == ["No. 4101 · on press", "No. 4102", "No. 4103 · drying"]
  tab.click("+1 hour")
  expect tab.texts(css("nav small"))[..3]
    == ["No. 4101 · pull due", "No. 4102", "No. 4103 · rub due"]
}

test "no run of clicks and typing breaks the page" {
  set_time_limit(5m)
  open_tab(each("/", "/?job=4103", "/?job=4104")).run_random_steps(150)
}
