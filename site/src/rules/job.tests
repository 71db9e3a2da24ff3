import ./examples {
  bad_sample, black_plates, front_twice_notice, good_sample, print_pass, ready_to_print, set_up,
  with_piles,
}
import ./readings { on_target }

fn job_after(operations: [Operation]) -> Job {
  var job = Job(front_twice_notice())
  for operation in ready_to_print() + operations { job.apply(operation, Clock.now()) }
  job
}

fn counts(job: Job) -> (Int, Int, Int) { (job.good(), job.held(), job.spoiled()) }

test "a failed pull holds what's been printed since the last good one, across piles" {
  now = Clock.now()
  var job = with_piles([700, 600])
  set_up(edit job, 0, 0, now)
  job.apply(:pull(400, good_sample()), now)
  job.apply(:run_out(0, 5), now)
  job.apply(:load(1), now)
  job.apply(:pull(120, bad_sample()), now)
  expect job.piles.map(pile => pile.held) == [265, 120]

  job.apply(:pull(150, bad_sample()), now)
  job.apply(:pull(200, good_sample()), now)
  expect job.piles.map(pile => pile.held) == [265, 150]
  expect (job.good(), job.held(), job.spoiled(), job.issued) == (850, 415, 35, 1300)
}

test "a failed pull doesn't hold sorted sheets from before the last good one" {
  job = job_after([
    :pull(200, bad_sample()), :pull(220, good_sample()), :sort(0, 190, 10),
    :pull(300, bad_sample()),
  ])
  expect counts(job) == (910, 80, 10)
}

test "a sort saves the newer sheets first, and spoils the older first" {
  var job = job_after([
    :pull(200, bad_sample()), :pull(300, good_sample()), :pull(400, bad_sample()),
    :sort(0, 150, 20),
  ])
  expect counts(job) == (850, 130, 20)
  expect job.apply(:pull(400, bad_sample()), Clock.now()) fails Refusal.nothing_printed
  job.apply(:pull(450, bad_sample()), Clock.now())
  expect counts(job) == (700, 280, 20)
}

test "a failed pull holds another pile's sorted sheets, but not from before a wash-up" {
  sorted: List<Operation> = [
    :issue(1, 500), :pull(900, good_sample()), :run_out(0, 0), :pull(none, bad_sample()),
    :sort(0, 100, 0),
  ]
  same_setup = job_after(sorted + [:load(1), :pull(50, bad_sample())])
  expect same_setup.piles.map(pile => pile.held) == [100, 50]

  new_setup = job_after(
    sorted + [
      :wash_up(true, true), :begin(0), black_plates, :load(1), :check_register(0.05, 0),
      :read_inks(on_target([:black]), 0), :pull(50, bad_sample()),
    ]
  )
  expect new_setup.piles.map(pile => pile.held) == [0, 50]
}

test "a write-off takes sheets that no pull could hold, then sorted ones, and unjudged ones last" {
  (sheets, unjudged, held) = each((100, 700, 900), (250, 700, 750), (350, 650, 650))
  var job = job_after([
    :pull(100, good_sample()),
    :pull(300, bad_sample()),
    :sort(0, 200, 0),
    :run_out(0, 0),
    :write_off(0, sheets, "Dropped"),
  ])
  expect job.unchecked() == unjudged
  job.apply(:pull(none, bad_sample()), Clock.now())
  expect job.held() == held
}

test "a write-off from the feeder leaves the printed sheets, and fewer to print" {
  now = Clock.now()
  var job = with_piles([700])
  set_up(edit job, 0, 0, now)
  job.apply(:pull(400, good_sample()), now)
  expect job.apply(:feeder_write_off(0, 271, false, "Damp"), now) fails Refusal.too_few_sheets
  job.apply(:feeder_write_off(0, 70, false, "Damp"), now)
  expect job.apply(:pull(601, bad_sample()), now) fails Refusal.too_few_sheets
  job.apply(:run_out(0, 0), now)
  job.apply(:pull(none, bad_sample()), now)
  expect (job.good(), job.held(), job.spoiled()) == (400, 200, 100)
}

test "a write-off of printed sheets from the feeder's pile takes sorted ones last, and no held ones" {
  var job = job_after([:pull(100, good_sample()), :pull(300, bad_sample()), :sort(0, 150, 0)])
  now = Clock.now()
  expect job.apply(:feeder_write_off(0, 251, true, "Dropped"), now) fails Refusal.too_few_counted
  job.apply(:feeder_write_off(0, 120, true, "Dropped"), now)
  job.apply(:pull(1000, bad_sample()), now)
  expect counts(job) == (0, 880, 120)
}

test "a write-off from another pile leaves the feeder alone" {
  now = Clock.now()
  var job = with_piles([700, 600])
  set_up(edit job, 0, 0, now)
  job.apply(:write_off(1, 50, "Damp"), now)
  expect job.piles.map(pile => (pile.unprinted, pile.good())) == [(670, 670), (0, 550)]
}

test "a hold is refused without a reason, in the feeder, and while sheets are unjudged" {
  now = Clock.now()
  var job = job_after([:pull(400, good_sample())])
  expect job.apply(:hold(0, 10, "Slur"), now) fails Refusal.hold_in_feeder
  job.apply(:run_out(0, 0), now)
  expect job.apply(:hold(0, 10, "Slur"), now) fails Refusal.hold_unjudged
  job.apply(:pull(none, good_sample()), now)
  expect job.apply(:hold(0, 10, " "), now) fails Refusal.hold_unexplained
  job.apply(:hold(0, 1000, "Slur"), now)
  expect counts(job) == (0, 1000, 0)
}

test "holding sorted sheets by hand, and saving them, doesn't put them beyond a failed pull" {
  job = job_after([
    :issue(1, 500), :pull(900, good_sample()), :run_out(0, 0), :pull(none, bad_sample()),
    :sort(0, 100, 0), :hold(0, 940, "Slur"), :sort(0, 930, 10), :load(1), :pull(50, bad_sample()),
  ])
  expect job.piles.map(pile => pile.held) == [100, 50]
}

test "sheets that are held by hand keep a job from finishing" {
  now = Clock.now()
  var job = with_piles([1300])
  for pass in 0..2 { print_pass(edit job, pass, now + 2h * pass) }
  job.apply(:hold(0, 1, "Slur"), now + 4h)
  expect job.apply(:finish, now + 4h) fails Refusal.not_sorted
}

test "the docket moves on only when a reading is within tolerance" {
  now = Clock.now()
  var job = with_piles([700])
  job.apply(:begin(0), now)
  expect job.apply(:load(0), now) fails Refusal.out_of_step
  job.apply(black_plates, now)
  expect job.apply(:check_register(0.05, 10), now) fails Refusal.feeder_empty
  job.apply(:load(0), now)
  job.apply(:check_register(0.11, 10), now)
  expect job.apply(:read_inks(on_target([:black]), 5), now) fails Refusal.out_of_step
  job.apply(:check_register(0.10, 10), now)
  job.apply(:read_inks([InkReading { ink: :black, density: 1.50 }], 5), now)
  expect job.apply(:run_out(0, 0), now) fails Refusal.out_of_step
  expect job.apply(:read_inks(on_target([:cyan]), 5), now) fails Refusal.wrong_inks
  job.apply(:read_inks(on_target([:black]), 5), now)
  expect job.run?.stage == Stage.printing and job.spoiled() == 30
}

test "a pass can't end in the middle of a pile, or without a closing pull" {
  now = Clock.now()
  var job = with_piles([700, 600])
  set_up(edit job, 0, 0, now)
  job.apply(:pull(100, good_sample()), now)
  expect job.apply(:pull(100, good_sample()), now) fails Refusal.nothing_printed
  expect job.apply(:load(1), now) fails Refusal.feeder_busy
  expect job.apply(:wash_up(true, true), now) fails Refusal.feeder_busy
  job.apply(:run_out(0, 0), now)
  expect job.apply(:wash_up(true, true), now) fails Refusal.needs_closing_pull
  job.apply(:pull(none, good_sample()), now)
  job.apply(:load(1), now)
  job.apply(:wash_up(true, true), now)
  expect job.piles[1].cleared == 600 and job.piles[1].awaits(0)
}

test "each pile has its own timer, and can't skip or repeat a pass" {
  now = Clock.now()
  var job = with_piles([700, 600, 100])
  set_up(edit job, 0, 0, now)
  job.apply(:run_out(0, 0), now)
  job.apply(:load(1), now)
  job.apply(:run_out(1, 0), now + 20m)
  job.apply(:pull(none, good_sample()), now + 20m)
  job.apply(:rub(0, true), now + 90m)
  expect job.apply(:load(0), now + 90m) fails Refusal.wrong_pass
  job.apply(:wash_up(false, false), now + 90m)
  set_up(edit job, 1, 0, now + 90m)
  expect job.apply(:load(1), now + 109m) fails Refusal.still_drying
  expect job.apply(:load(1), now + 110m) fails Refusal.not_rubbed
  expect job.apply(:load(2), now + 110m) fails Refusal.wrong_pass
}

test "a job goes to finishing only with enough sheets that have had every pass" {
  now = Clock.now()
  var job = with_piles([1109])
  print_pass(edit job, 0, now)
  expect job.apply(:finish, now + 2h) fails Refusal.passes_remain
  print_pass(edit job, 1, now + 2h)
  expect job.apply(:finish, now + 4h) fails Refusal.too_few_to_finish
  job.apply(:change_order(999, "Ann"), now + 4h)
  job.apply(:finish, now + 4h)
  expect job.apply(:issue(1, 10), now + 4h) fails Refusal.job_closed
}

fn pile_counts(job: Job) -> List<(Int, Int, Int)> {
  job.piles.map(pile => (pile.good(), Int(pile.held), Int(pile.spoiled)))
}

test "a stop splits its pile, and a failed pull on the rest reaches back into the printed part" {
  now = Clock.now()
  var job = job_after([:pull(400, good_sample()), :stop(0, 1, 450, 10, "Plate cracked")])
  expect pile_counts(job) == [(450, 0, 10), (540, 0, 0)] and job.issued == 1000
  expect job.apply(:wash_up(false, false), now) fails Refusal.needs_closing_pull
  expect job.apply(:load(0), now) fails Refusal.wrong_pass
  job.apply(:load(1), now)
  job.apply(:pull(30, bad_sample()), now)
  expect pile_counts(job) == [(400, 50, 10), (510, 30, 0)]
}

test "a stop at the last pull needs no other, and leaves sorted sheets within a pull's reach" {
  var job =
    job_after([:pull(200, bad_sample()), :sort(0, 150, 10), :stop(0, 1, 200, 0, "Shift ended")])
  expect pile_counts(job) == [(150, 40, 10), (800, 0, 0)] and job.obstacle_to_wash_up() is none
  job.apply(:load(1), Clock.now())
  job.apply(:pull(20, bad_sample()), Clock.now())
  expect pile_counts(job) == [(0, 190, 10), (780, 20, 0)]
}

test "a stop needs a reason, some sheets printed and some left" {
  now = Clock.now()
  var job = job_after([])
  expect job.apply(:stop(0, 1, 0, 0, "Rush"), now) fails Refusal.stop_at_zero
  job.apply(:pull(400, good_sample()), now)
  expect job.apply(:stop(0, 1, 450, 0, " "), now) fails Refusal.stop_unexplained
  expect job.apply(:stop(0, 1, 0, 0, "Rush"), now) fails Refusal.counter_went_back
  expect job.apply(:stop(0, 1, 399, 0, "Rush"), now) fails Refusal.counter_went_back
  for (counter, jammed) in [(1000, 0), (1001, 0), (990, 10)] {
    expect job.apply(:stop(0, 1, counter, jammed, "Rush"), now) fails Refusal.nothing_left
  }

  job.apply(:stop(0, 1, 989, 10, "Rush"), now)
  expect pile_counts(job) == [(989, 0, 10), (1, 0, 0)]
}

test "a pile goes back to stock only before its first pass, and from outside the feeder" {
  now = Clock.now()
  var job = job_after([])
  expect job.apply(:return_to_stock(0, 1), now) fails Refusal.return_in_feeder
  job.apply(:stop(0, 1, 800, 0, "Order filled"), now)
  job.apply(:pull(none, good_sample()), now)
  expect job.apply(:return_to_stock(0, 1), now) fails Refusal.return_printed
  expect job.apply(:return_to_stock(1, 0), now) fails Refusal.no_sheets
  expect job.apply(:return_to_stock(1, 201), now) fails Refusal.too_few_good
  job.apply(:return_to_stock(1, 200), now)
  expect pile_counts(job) == [(800, 0, 0), (0, 0, 0)] and (job.issued, job.returned) == (800, 200)
  expect job.apply(:load(1), now) fails Refusal.wrong_pass
}

test "a white pile's spoiled sheets never go back to stock, and its held ones wait for a sort" {
  now = Clock.now()
  var job = with_piles([1000])
  set_up(edit job, 0, 0, now)
  job.apply(:wash_up(false, false), now)
  job.apply(:hold(0, 100, "Damp"), now)
  expect job.apply(:return_to_stock(0, 871), now) fails Refusal.too_few_good
  job.apply(:return_to_stock(0, 870), now)
  expect counts(job) == (0, 100, 30) and not job.piles[0].is_returned
  job.apply(:sort(0, 90, 10), now)
  job.apply(:return_to_stock(0, 90), now)
  expect counts(job) == (0, 0, 40) and job.piles[0].is_returned
  expect (job.issued, job.returned) == (40, 960)
}
