import ./edition { current_edition }

fn printed_pile(now: Moment) -> Pile {
  var pile = Pile(500)
  pile.load(now)
  pile.waste(20)
  pile.print_up_to(100)
  pile = pile.after_pull(false, current_edition)
  pile.run_out(now, 1h)
  pile.after_pull(true, current_edition)
}

test "a pile waits for its timer, its rub check and its sort" {
  now = Clock.now()
  var pile = printed_pile(now)
  expect (pile.good(), pile.held, pile.spoiled) == (380, 100, 20)
  expect pile.load(now + 1h - 1ms) fails Refusal.still_drying
  expect pile.load(now + 1h) fails Refusal.not_rubbed
  pile.check_rub(true, now + 1h, 30m)
  pile.sort(60, 39)
  expect pile.load(now + 1h) fails Refusal.not_sorted
  pile.sort(1, 0)
  pile.load(now + 1h)
  expect (pile.unprinted, pile.counter) == (441, 0)
}

test "a smear puts the pile back on its timer" {
  now = Clock.now()
  var pile = printed_pile(now)
  expect pile.check_rub(true, now + 59m, 30m) fails Refusal.still_drying
  pile.check_rub(false, now + 2h, 30m)
  expect pile.is_drying(now + 149m) and pile.is_rub_due(now + 150m)
}

test "the counter can't go back, or past the end of the pile" {
  var pile = Pile(500)
  pile.load(Clock.now())
  pile.print_up_to(200)
  expect pile.print_up_to(199) fails Refusal.counter_went_back
  expect pile.print_up_to(501) fails Refusal.too_few_sheets
  pile.print_up_to(500)
  expect pile.unchecked == 500
}

test "a write-off leaves as many sheets as it can for the next pull to judge" {
  var pile = Pile(500)
  pile.load(Clock.now())
  pile.print_up_to(100)
  pile = pile.after_pull(true, current_edition)
  pile.run_out(Clock.now(), 1h)
  pile.write_off(130)
  expect (pile.cleared, pile.unchecked) == (0, 370)
  expect pile.write_off(371) fails Refusal.too_few_sheets
}

expect [0, 25, 26, 27, 702].map(index => pile_name(index)) == ["A", "Z", "AA", "AB", "AAA"]
