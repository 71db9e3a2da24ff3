// The leaflet needs 1,050 sheets after two passes. Each is allowed 60 sheets and then 1%.
import ./examples { bad_sample, black_plates, good_sample, print_pass, set_up, with_piles }

test "each pass takes its make-ready, and then its share of what's left" {
  forecast = Forecast(with_piles([700, 600]))
  expect forecast.losses == [60 + 13, 60 + 12]
  expect (forecast.needed, forecast.spare, forecast.outlook()) == (1195, 105, :covered)
}

test "make-ready that's been used isn't needed again" {
  now = Clock.now()
  var job = with_piles([1300])
  job.apply(:begin(0), now)
  job.apply(black_plates, now)
  job.apply(:load(0), now)
  job.apply(:check_register(0.50, 40), now)
  expect Forecast(job).losses == [20 + 13, 72] and Forecast(job).spare == 105
  job.apply(:check_register(0.50, 140), now)
  expect Forecast(job).losses == [12, 71] and Forecast(job).spare == -13
  expect Forecast(job).outlook() == :short
}

test "held sheets don't count until they're sorted" {
  now = Clock.now()
  var job = with_piles([1300])
  set_up(edit job, 0, 0, now)
  job.apply(:pull(100, good_sample()), now)
  job.apply(:pull(400, bad_sample()), now)
  forecast = Forecast(job)
  expect forecast.losses == [9, 60 + 10]
  expect (forecast.spare, forecast.spare_if_all_saved) == (-159, 138)
  expect forecast.outlook() == :depends_on_sorting
  job.apply(:sort(0, 300, 0), now)
  expect Forecast(job).spare == 138
}

test "a late shortfall costs every make-ready again" {
  now = Clock.now()
  var job = with_piles([1100])
  print_pass(edit job, 0, now)
  set_up(edit job, 1, 0, now + 2h)

  // Of the 1,040 sheets in the feeder, 11 are expected to spoil.
  expect Forecast(job).spare == -21
  expect make_up(job) == 21 + 61 + 61
}

expect make_up(with_piles([])) == 1193
expect make_up(with_piles([1193])) == 0
expect Forecast(with_piles([1193])).outlook() == :covered

test "issuing the make-up covers the order, and a sheet less doesn't" (size: u8, passes: u8) {
  now = Clock.now()
  var job = with_piles([100 + Int(size) * 3])
  for pass in 0..Int(passes % 3) { print_pass(edit job, pass, now + 2h * pass) }
  sheets = make_up(job) else panic("there's a make-up")
  var stingy = copy job
  stingy.apply(:issue(1, sheets - 1), now + 4h)
  job.apply(:issue(1, sheets), now + 4h)
  expect Forecast(job).spare == 0 and Forecast(stingy).spare == -1
}

// The rest's 570 and the new paper share one make-ready of pass 1, which spoils 60 + 6 of them.
test "a make-up goes through with the rest of a stopped pile" {
  now = Clock.now()
  var job = with_piles([1200])
  set_up(edit job, 0, 0, now)
  job.apply(:pull(600, good_sample()), now)
  expect cost_of_stop(job, 600, 0, now) == StopCost { printed: 600, rest: 570, spare: -17 }
  job.apply(:stop(0, 1, 600, 0, "Rush job"), now)
  job.apply(:wash_up(true, true), now)
  expect Forecast(job).losses == [60 + 6, 60 + 11] and make_up(job) == 17
}
