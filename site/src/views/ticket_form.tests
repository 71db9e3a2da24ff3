import test_tabs { css, open_tab }
import ../steps { seed_packets }

with test_tabs

test "a new job is written up, and opens with what it will take" {
  tab = open_tab("/")
  tab.click("New job")
  tab.type("Title", "Poster")
  for _ in 0..3 { tab.click("Add a pass") }
  expect tab.is_disabled("Add a pass")
  tab.type("Pass 4 ink", "Green")
  tab.type("Pass 4 second ink", "Green")
  for _ in 0..2 { tab.click("Remove pass 2") }
  tab.click("Save the ticket")
  expect tab.is_visible("Pass 2 has the same ink twice.")
  tab.type("Pass 2 second ink", "Cyan")
  tab.type("Extra for finishing", "50")
  tab.click("Save the ticket")
  expect tab.address() == "/?job=4105"
  expect tab.is_visible("With spoilage on each pass, it takes 1,193 sheets.")
  tab.click("Job record")
  expect tab.is_visible("(1) Black, front. (2) Green + Cyan, back.")
}

test "a ticket can be rewritten until its first entry" {
  tab = open_tab(seed_packets)
  tab.click("Edit the ticket")
  tab.type("Title", "Bulb packets")
  tab.click("Save the ticket")
  expect tab.texts(css("h1")) == ["Bulb packets"]
  tab.click("Issue the paper")
  tab.click("Issue it")
  expect not tab.is_visible("Edit the ticket")
}

test "starting over asks first, and puts the clock back" {
  tab = open_tab(seed_packets)
  tab.click("+1 hour")
  for answer in ["Cancel", "Erase everything"] {
    expect tab.count(css("nav a")) == 4 and tab.is_visible("1h ahead")
    tab.click("Start over")
    tab.click("With an empty shop")
    tab.click(answer)
  }

  tab.reload()
  expect tab.is_visible("The shop has no jobs") and not tab.is_visible("1h ahead")
  tab.click("Start over")
  tab.click("With the sample jobs")
  tab.click("Erase everything")
  expect tab.is_visible("67 sheets short")
}
