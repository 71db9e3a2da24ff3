import ./examples { bad_sample, black_plates, good_sample, ready_to_print, two_sided_leaflet }
import ./ink { Units }
import ./readings { Tolerances, on_target }

const pull = 6
const wash_up = 9

// The first of two leaflets has had its first pass.
fn after_one_pass() -> Journal {
  var journal = Journal()
  for _ in 0..2 { _ = journal.add_job(two_sided_leaflet()) }
  operations: List<Operation> = [
    :issue(0, 1300), :begin(0), black_plates, :load(0), :check_register(0.05, 10),
    :read_inks(on_target([:black]), 20), :pull(400, good_sample()), :run_out(0, 0),
    :pull(none, good_sample()), :wash_up(false, false),
  ]
  journal.record(0, operations, Clock.now())
  journal
}

fn printing(later: [Operation]) -> Journal {
  var journal = Journal()
  job = journal.add_job(two_sided_leaflet())
  journal.record(job, ready_to_print() + later, Clock.now())
  journal
}

fn amend(entry: Size, operation: Operation?, reason: Str = "Misread") -> Amendment {
  Amendment { entry, correction: Correction { at: Clock.now(), reason, operation } }
}

test "a correction changes the counts, and keeps the original" {
  var journal = after_one_pass()
  journal.correct(amend(pull, :pull(400, bad_sample())))
  expect journal.shop().jobs[0].held() == 400
  journal.correct(amend(pull, :pull(350, bad_sample())))
  expect journal.shop().jobs[0].held() == 350
  journal.correct(amend(pull, none))
  expect journal.shop().jobs[0].held() == 0
  expect journal.entries[pull].original == :pull(400, good_sample())
  expect journal.entries[pull].corrections.size == 3
}

test "a correction can't leave a pile having gone through with held sheets" {
  var journal = after_one_pass()
  journal.record(0, [:rub(0, true), :begin(1), black_plates, :load(0)], Clock.now() + 2h)
  expect journal.correct(amend(pull, :pull(400, bad_sample()))) fails Conflict { entry: 11, .. }
  expect journal.correct(amend(10, :rub(0, false))) fails Conflict { entry: 11, .. }
}

test "correcting a run-out can't change which kind of sheets a write-off took" {
  var journal = printing([:run_out(0, 0), :write_off(0, 100, "Dropped")])
  expect journal.correct(amend(6, none)) fails Conflict { entry: 7, refusal: :kind_not_given, .. }
  for entry in [7, 6] { journal.correct(amend(entry, none)) }
  journal.correct(amend(7, :feeder_write_off(0, 100, false, "Dropped")))
  expect journal.correct(amend(6, :run_out(0, 0))) fails Conflict {
    entry: 7,
    refusal: :none_of_that_kind,
    ..,
  }
}

test "only a stop and its own load's last pull, at one counter, are corrected together" {
  stop = Operation.stop(0, 1, 400, 0, "Rush job")
  (later, partner) = each<(List<Operation>, Size?)>(
    ([:pull(400, bad_sample()), :sort(0, 5, 0), stop], pull),
    ([:pull(399, good_sample()), :note("Tea"), stop], none),
    // The pull was on another load.
    (
      [:pull(400, good_sample()), :stop(0, 1, 500, 0, "Jam"), :load(1), :stop(1, 2, 400, 0, "Jam")],
      none,
    ),
  )
  expect counter_partner(printing(later).entries, 5 + later.size) == partner
}

test "correcting both counters needs a reason, and another counter" {
  var journal = printing([:pull(400, good_sample()), :stop(0, 1, 400, 0, "Rush job")])
  for (amendment, refusal) in [
    (amend(pull, :pull(410, good_sample()), reason: " "), Refusal.no_reason),
    (amend(pull, :pull(400, bad_sample())), Refusal.counter_unchanged),
    (amend(pull, none), Refusal.not_correctable),
  ] {
    both = Amendment { ..amendment, scope: :both_counters }
    expect journal.correct(both) fails Conflict { entry: pull, refusal, .. }
  }
}

test "a load can be struck out after unprinted sheets were written off" {
  var journal = printing([:issue(1, 500), :load(1), :feeder_write_off(1, 20, false, "Damp")])
  journal.correct(amend(7, none))
  expect journal.shop().jobs[0].piles.map(pile => pile.good()) == [1000, 480]
}

test "a correction needs a reason and a change, and can't rejudge old readings" {
  var journal = after_one_pass()
  expect journal.correct(amend(pull, none, reason: " ")) fails Conflict { refusal: :no_reason, .. }

  expect journal.correct(amend(0, :issue(0, 1300))) fails Conflict { refusal: :nothing_changed, .. }
  journal.record(0, [:adjust(Tolerances { register: 0.01 })], Clock.now())
  expect journal.correct(amend(10, none)) fails Conflict { refusal: :not_correctable, .. }
  expect journal.shop().jobs[0].held() == 0
}

test "an entry can't be corrected into a change of tolerances, which would rejudge later pulls" {
  var journal = after_one_pass()
  expect journal.correct(amend(pull, :adjust(Tolerances { register: 0.01 }))) fails Conflict {
    refusal: :not_correctable,
    ..,
  }

  expect journal.shop().jobs[0].held() == 0
}

test "two jobs are never on the press at once, even by a correction" {
  var journal = after_one_pass()
  expect journal.shop().units == Units { first: :black }
  journal.record(1, [:issue(0, 500), :begin(0)], Clock.now())
  expect journal.number_of(11) == 2
  expect journal.correct(amend(wash_up, none)) fails Conflict {
    entry: 11,
    refusal: :press_busy,
    ..,
  }

  expect journal.record(0, [:rub(0, true), :begin(1)], Clock.now() + 2h) fails Conflict {
    refusal: :press_busy,
    ..,
  }

  expect journal.entries.size == 12
}

test "a ticket can be rewritten only until its job has an entry" {
  var journal = after_one_pass()
  journal.rewrite_ticket(1, Ticket { ..two_sided_leaflet(), order: 5 })
  expect journal.shop().jobs[1].order == 5
  expect journal.rewrite_ticket(0, two_sided_leaflet()) fails Refusal.ticket_in_use
}

test "nobody waits for the timer of a pile that's used up, or of a job that's closed" {
  var journal = after_one_pass()
  expect journal.shop().next_timer(Clock.now()) == journal.entries[0].at + 90m
  journal.record(0, [each(Operation.cancel, :write_off(0, 1270, "Flood"))], Clock.now())
  expect journal.shop().next_timer(Clock.now()) is none
}

test "a move of the clock goes on the record of just the open jobs that have a pile drying" {
  now = Clock.now()
  var journal = Journal()
  printed = ready_to_print() + [:run_out(0, 0), :pull(none, good_sample()), :wash_up(true, true)]
  jobs: List<(List<Operation>, Moment)> = [
    (printed, now - 90m),
    (printed, now - 90m + 1ms),
    (printed + [:hold(0, 1000, "Slur")], now),
    (printed + [:write_off(0, 1000, "Flood")], now),
    (printed + [:cancel], now),
    (ready_to_print(), now),
  ]
  for (operations, at) in jobs {
    job = journal.add_job(two_sided_leaflet())
    journal.record(job, operations, at)
  }

  size = journal.entries.size
  journal.record_clock_move(7200, now)
  expect journal.entries[size..].map(entry => (entry.job, entry.at, entry.original))
    == [(1, now, :move_clock(7200)), (2, now, :move_clock(7200))]
}

test "a move of the clock can't be corrected, and doesn't keep its job from being closed before it" {
  var journal = after_one_pass()
  journal.record(0, [:cancel], Clock.now())
  journal.correct(amend(10, none))
  journal.record_clock_move(600, Clock.now())
  for (entry, operation) in [
    (11, none), (11, some(Operation.move_clock(1))), (10, some(Operation.move_clock(1))),
  ] {
    expect journal.correct(amend(entry, operation)) fails Conflict { refusal: :not_correctable, .. }
  }

  journal.correct(amend(10, :cancel))
  expect not journal.shop().jobs[0].is_open()
}
