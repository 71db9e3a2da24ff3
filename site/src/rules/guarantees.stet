// What Job.apply is proved to do, under each of the brief's rules. None of this runs.
//
// `job` is the job as it stood, and `after` is the job once it has accepted the operation. That a
// refused one changes nothing is claimed by Job.apply itself. The fourth rule, on corrections, is
// about the journal, so its claims are in journal.stet and ../record.stet.
//
// Each thing that's known about a pile has a claim of its own, so a proof that fails says which.
import ./edition { Edition }
import ./effects
import ./job { Job }
import ./operation { Operation }

// Rule 1. Good, held and spoiled sheets add up to the paper issued. The sums themselves are claims
// on the types Job and Pile. These say that each operation moves just the sheets that it should.
pub proof fn sheets_add_up(job: Job, operation: Operation, now: Moment, edition: Edition) {
  require job.after(operation, now, edition) succeeds

  spec after = job.after(operation, now, edition)

  // Only an issue or a return changes the job's paper, and each by just its sheets.
  spec added = if operation is :issue(_, sheets) { Int(sheets) } else { 0 }
  spec sent_back = if operation is :return_to_stock(_, sheets) { Int(sheets) } else { 0 }
  claim after.issued == job.issued + added - sent_back
    and after.returned == job.returned + sent_back

  // An issue adds a pile of white paper, a stop adds the rest of its own, and nothing else adds
  // one.
  claim if operation is :issue(_, sheets) {
    after.piles.size == job.piles.size + 1
      and after.piles.last() is some(pile)
      and pile.cleared == sheets
      and pile.passes_done == 0
  } else if operation is :stop(pile, rest, _, _, _) {
    after.piles.size == job.piles.size + 1
      and effects.is_rest_of(job, operation, pile, after.piles[rest])
  } else {
    after.piles.size == job.piles.size
  }

  // A pile's share of the paper loses only what a stop splits off or a return sends back.
  claim every index, before in job.piles {
    after.piles[index].issued
      == before.issued
        - effects.split_off(job, operation, index)
        - effects.returned(operation, index)
  }

  // A pile's spoiled sheets grow by just those that the operation reports.
  claim every index in 0..job.piles.size {
    after.piles[index].spoiled == effects.spoiled_after(job, operation, index)
  }

  // A load puts a pile's good sheets in the feeder, and each leaves it printed, spoiled or put
  // back.
  claim every index in 0..job.piles.size {
    after.piles[index].unprinted == effects.unprinted_after(job, operation, index)
  }

  // A pile's counter starts from zero at its load, and then is what its last pull or stop read.
  claim every index in 0..job.piles.size {
    after.piles[index].counter == effects.counter_after(job, operation, index)
  }

  // A return changes no other pile, and leaves the press as it was.
  claim if operation is :return_to_stock(pile, _) {
    after.run == job.run and every index, before in job.piles {
      index == pile or identical(after.piles[index], before)
    }
  }

  // Whatever the operation, the office never credits a sheet that's printed, held or spoiled.
  claim if after.returned != job.returned {
    operation is :return_to_stock(pile, sheets)
      and job.piles.get(pile) is some(before)
      and (before.passes_done, before.counter) == (0, 0)
      and (after.good(), after.held(), after.spoiled())
        == (job.good() - sheets, job.held(), job.spoiled())
  }
}

// Rule 1 also needs a stop, a hold or a return to be accepted exactly when the pile allows it.
pub proof fn fair_moves_are_accepted(
  job: Job,
  operation: Operation,
  now: Moment,
  edition: Edition,
) {
  spec is_accepted = job.after(operation, now, edition) succeeds

  // A pile that's printing can be stopped wherever some of it has gone through and some is left.
  claim if operation is :stop(_, _, _, _, _) { is_accepted == effects.may_stop(job, operation) }

  // Any of a pile's good sheets can be held by hand, once it's out of the feeder and all judged.
  claim if operation is :hold(pile, sheets, reason) {
    is_accepted == effects.may_hold(job, pile, sheets, reason)
  }

  // Any of a white pile's good sheets can go back to stock, once it's out of the feeder.
  claim if operation is :return_to_stock(pile, sheets) {
    is_accepted == effects.may_return(job, pile, sheets)
  }
}

// Rule 2. A pile can go through again exactly when its timer has ended, its rub check has passed
// and its held sheets are sorted.
pub proof fn only_ready_piles_run(job: Job, operation: Operation, now: Moment, edition: Edition) {
  spec is_accepted = job.after(operation, now, edition) succeeds

  // A pile that's ready is never turned away, and one that isn't is never taken.
  claim if operation is :begin(pass) { is_accepted == effects.may_begin(job, pass, now) }
  claim if operation is :load(pile) { is_accepted == effects.may_load(job, pile, now) }
}

// Rule 2 also needs there to be no way around the timer, the rub check or the sort.
pub proof fn no_wait_is_skipped(job: Job, operation: Operation, now: Moment, edition: Edition) {
  require job.after(operation, now, edition) succeeds

  spec after = job.after(operation, now, edition)

  // No sheets get into the feeder from a pile that isn't ready, or that a pull could still hold.
  claim every index, before in job.piles {
    if after.piles[index].unprinted > before.unprinted {
      before.is_ready(now) and before.recent() == 0
    }
  }

  // Only a load fills the feeder, and only a run-out, a stop or a wash-up empties it.
  claim after.feeder() == effects.feeder_after(job, operation)

  // A pile that's partway through leaves the feeder only by being run out or stopped.
  spec ends_run = operation is :run_out(_, _) | :stop(_, _, _, _, _)
  claim if job.is_feeder_busy() and after.feeder() != job.feeder() { ends_run }

  // Nor does any other leave it without a timer, unless the operator's warning names that pile.
  claim every index, before in job.piles {
    if before.unprinted > 0 and after.feeder() != index and not ends_run {
      job.pile_put_back_by(operation) == index
    }
  }

  // Only its own run-out or stop moves a pile on by a pass.
  claim every index in 0..job.piles.size {
    after.piles[index].passes_done == effects.passes_after(job, operation, index)
  }

  // No pile is credited with a pass unless it was in the feeder, and the pass had been set up.
  claim every index, before in job.piles {
    if after.piles[index].passes_done != before.passes_done {
      job.run is some(run) and run.feeder == index and run.stage == :printing
    }
  }

  // Only its own run-out, stop or smear starts a pile's timer, which runs for the job's time.
  claim every index, before in job.piles {
    pile = after.piles[index]
    if effects.timer_started(job, operation, index) is some(minutes) {
      pile.timer_started_at == now and pile.dry_at == now + 1m * minutes
    } else {
      pile.timer_started_at == before.timer_started_at and pile.dry_at == before.dry_at
    }
  }

  // A pile needs a new rub check after each pass, and keeps the result of its latest.
  claim every index in 0..job.piles.size {
    after.piles[index].rub == effects.rub_after(job, operation, index)
  }

  // Only its own clean rub, once its timer has ended, passes a pile.
  claim every index, before in job.piles {
    if after.piles[index].rub == :passed and before.rub != :passed {
      operation is :rub(pile, true) and pile == index and not before.is_drying(now)
    }
  }

  // Only its own sort releases a pile's held sheets.
  claim every index, before in job.piles {
    if after.piles[index].held < before.held { operation is :sort(pile, _, _) and pile == index }
  }
}

// Rule 3. A failed pull holds everything printed since the last good one.
pub proof fn failed_pulls_hold_sheets(
  job: Job,
  operation: Operation,
  now: Moment,
  edition: Edition,
) {
  require job.after(operation, now, edition) succeeds

  spec after = job.after(operation, now, edition)

  // A failed pull holds the unjudged sheets and the recent sorted ones, in every pile. Otherwise
  // only a sort or a hold by hand changes what's held.
  claim every index in 0..job.piles.size {
    after.piles[index].held == effects.held_after(job, operation, index, edition)
  }

  // Every sheet that's printed is counted as unjudged until the next pull.
  claim every index in 0..job.piles.size {
    after.piles[index].unchecked == effects.unchecked_after(job, operation, index)
  }

  // It stays recent, and so within a pull's reach, until a good pull or a wash-up.
  claim every index in 0..job.piles.size {
    after.piles[index].recent() == effects.recent_after(job, operation, index)
  }

  // A recent sheet that a sort saves is counted, so that a failed pull can hold it again.
  claim every index in 0..job.piles.size {
    after.piles[index].recent_cleared
      == effects.recent_cleared_after(job, operation, index, edition)
  }

  // After a failed pull, no sheet printed since the last good one counts as good.
  claim if operation is :pull(_, _) and edition != :first {
    every pile in after.piles { pile.recent_held == pile.recent() }
  }

  // A printed sheet is never vouched for except by a good pull, or by being sorted.
  claim every index, before in job.piles {
    if after.piles[index].cleared + after.piles[index].unprinted
        > before.cleared + before.unprinted {
      (operation is :pull(_, sample) and job.tolerances.accepts(sample))
        or (operation is :sort(pile, _, _) and pile == index)
    }
  }

  // No sheet is judged without a density for each ink that it was printed in.
  claim if effects.readings_in(operation) is some(readings) {
    job.pass_on_press() is some(pass) and readings.map(reading => reading.ink) == pass.inks()
  }
}

// Beyond those rules, a job follows its docket from its ticket to finishing.
pub proof fn docket_is_followed(job: Job, operation: Operation, now: Moment, edition: Edition) {
  require job.after(operation, now, edition) succeeds

  spec after = job.after(operation, now, edition)

  // What the job is judged by changes only when an entry says so.
  claim after.ticket == job.ticket
    and after.tolerances == (if operation is :adjust(next) { next } else { job.tolerances })
    and after.order == (if operation is :change_order(next, _) { next } else { job.order })

  // Plates name a unit for each of their pass's inks, and for no other ink.
  claim if operation is :hang_plates_in(places) {
    job.pass_on_press() is some(pass)
      and ((places.first == pass.ink and places.second == pass.second_ink)
        or (places.second == pass.ink and places.first == pass.second_ink))
  }

  // Printing starts only after a register and ink readings that are within tolerance.
  claim if after.run is some(run) { run.stage == effects.stage_after(job, operation) }

  // A pile stays turned until it has had the pass.
  claim every index in 0..job.piles.size {
    after.piles[index].is_turned == effects.is_turned_after(job, operation, index)
  }

  // A pile never changes where it came from.
  claim every index, before in job.piles { after.piles[index].came_from == before.came_from }

  // No operation gets a job to finishing without its check.
  claim if after.status == :finished and job.status != :finished {
    operation is :finish and after.obstacle_to_finishing(now) is none
  }

  // A job that's closed stays as it was.
  claim if job.status != :open { identical(after, job) }
}

// A move of the clock changes nothing and is never refused, so it can't block a correction.
pub proof fn a_clock_move_changes_nothing(job: Job, seconds: Size, now: Moment, edition: Edition) {
  claim job.after(:move_clock(seconds), now, edition) succeeds
    and identical(job.after(:move_clock(seconds), now, edition), job)
}
