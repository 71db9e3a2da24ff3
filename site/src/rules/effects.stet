// What an operation has to do to a job's piles, and when a pile may go through. guarantees.stet
// proves that Job.apply does this. None of it runs, and `job` is always the job before the
// operation.
import ./edition { Edition }
import ./job { Job }
import ./operation { Operation }
import ./pile { Pile, Rub }
import ./readings { InkReading, Minutes }
import ./run { Stage }

// The sheets of this pile that the operation reports as printed.
pub spec fn printed(job: Job, operation: Operation, index: Size) -> Int {
  match operation {
    :pull(some(counter), _) if job.feeder() == index => counter - job.piles[index].counter
    :run_out(pile, jammed) if pile == index => job.piles[index].unprinted - jammed
    :stop(pile, _, counter, _, _) if pile == index => counter - job.piles[index].counter
    else => 0
  }
}

// The sheets of this pile that the operation moves to a new one.
pub spec fn split_off(job: Job, operation: Operation, index: Size) -> Int {
  match operation {
    :stop(pile, _, _, jammed, _) if pile == index =>
      job.piles[index].unprinted - printed(job, operation, index) - jammed
    else => 0
  }
}

// The sheets of this pile that the operation sends back to stock.
pub spec fn returned(operation: Operation, index: Size) -> Int {
  if operation is :return_to_stock(pile, sheets) and pile == index { sheets } else { 0 }
}

// The rest of a stopped pile is all good and already turned, and has the passes, timer and rub
// check that it went in with.
pub spec fn is_rest_of(job: Job, operation: Operation, index: Size, rest: Pile) -> Bool {
  before = job.piles[index]
  rest.issued == split_off(job, operation, index)
    and rest.cleared == rest.issued
    and rest.recent() == 0
    and rest.passes_done == before.passes_done
    and rest.timer_started_at == before.timer_started_at
    and rest.dry_at == before.dry_at
    and rest.rub == before.rub
    and rest.is_turned
    and rest.came_from == index
}

// The good sheets that the operation takes from those of this pile that aren't still to be fed.
spec fn taken(job: Job, operation: Operation, index: Size) -> Int {
  is_fed = job.feeder() == index
  match operation {
    :write_off(pile, sheets, _) | :hold(pile, sheets, _) if pile == index and not is_fed => sheets
    :feeder_write_off(pile, sheets, were_printed, _)
      if pile == index and (were_printed or not is_fed) => sheets
    else => 0
  }
}

// Every sheet that's printed awaits the next pull. A write-off takes such sheets only if the pile
// has no other good ones.
pub spec fn unchecked_after(job: Job, operation: Operation, index: Size) -> Int {
  before = job.piles[index]
  lost = max(0, taken(job, operation, index) - before.cleared)
  if operation is :pull(_, _) {
    0
  } else {
    before.unchecked + printed(job, operation, index) - lost
  }
}

// A sheet is recent from its impression until a good pull or a wash-up, unless it's spoiled. A sort
// or a write-off spoils recent ones only when it has no older ones left to take.
pub spec fn recent_after(job: Job, operation: Operation, index: Size) -> Int {
  before = job.piles[index]
  lost = max(0, taken(job, operation, index) - (before.cleared - before.recent_cleared))
  match operation {
    :pull(_, sample) if job.tolerances.accepts(sample) => 0
    :wash_up(_, _) => 0
    :sort(pile, _, spoiled) if pile == index =>
      before.recent() - max(0, spoiled - (before.held - before.recent_held))
    :hold(_, _, _) => before.recent()
    else => before.recent() + printed(job, operation, index) - lost
  }
}

// Only a sort makes a recent held sheet good again, and it saves those first.
pub spec fn recent_cleared_after(
  job: Job,
  operation: Operation,
  index: Size,
  edition: Edition,
) -> Int {
  before = job.piles[index]
  match operation {
    :pull(_, sample) if edition != :first or job.tolerances.accepts(sample) => 0
    :wash_up(_, _) => 0
    :sort(pile, saved, _) if pile == index => before.recent_cleared + min(saved, before.recent_held)
    else => min(before.recent_cleared, max(0, before.cleared - taken(job, operation, index)))
  }
}

pub spec fn held_after(job: Job, operation: Operation, index: Size, edition: Edition) -> Int {
  before = job.piles[index]
  sorted = if edition == :first { 0 } else { before.recent_cleared }
  match operation {
    :pull(_, sample) if not job.tolerances.accepts(sample) =>
      before.held + sorted + before.unchecked + printed(job, operation, index)
    :sort(pile, saved, spoiled) if pile == index => before.held - saved - spoiled
    :hold(pile, sheets, _) if pile == index => before.held + sheets
    else => before.held
  }
}

pub spec fn spoiled_after(job: Job, operation: Operation, index: Size) -> Int {
  job.piles[index].spoiled + match operation {
    :check_register(_, used) | :read_inks(_, used) if job.feeder() == index => used
    :run_out(pile, lost) | :sort(pile, _, lost) | :write_off(pile, lost, _) if pile == index => lost
    :feeder_write_off(pile, lost, _, _) | :stop(pile, _, _, lost, _) if pile == index => lost
    else => 0
  }
}

pub spec fn feeder_after(job: Job, operation: Operation) -> Size? {
  match operation {
    :load(pile) => pile
    :run_out(_, _) | :stop(_, _, _, _, _) | :wash_up(_, _) => none
    else => job.feeder()
  }
}

// Loading puts all of a pile's good sheets in the feeder, and each leaves it printed or spoiled.
pub spec fn unprinted_after(job: Job, operation: Operation, index: Size) -> Int {
  before = job.piles[index]
  if feeder_after(job, operation) != index { return 0 }
  match operation {
    :load(_) => before.good()
    :check_register(_, used) | :read_inks(_, used) => before.unprinted - used
    :write_off(pile, sheets, _) | :feeder_write_off(pile, sheets, false, _) if pile == index =>
      before.unprinted - sheets
    else => before.unprinted - printed(job, operation, index)
  }
}

pub spec fn counter_after(job: Job, operation: Operation, index: Size) -> Int {
  match operation {
    :load(pile) if pile == index => 0
    :pull(some(counter), _) if job.feeder() == index => counter
    :stop(pile, _, counter, _, _) if pile == index => counter
    else => job.piles[index].counter
  }
}

// The length of the timer that the operation starts on this pile, if it starts one.
pub spec fn timer_started(job: Job, operation: Operation, index: Size) -> Minutes? {
  match operation {
    :run_out(pile, _) | :stop(pile, _, _, _, _) if pile == index => job.tolerances.drying
    :rub(pile, false) if pile == index => job.tolerances.drying_after_smear
    else => none
  }
}

pub spec fn rub_after(job: Job, operation: Operation, index: Size) -> Rub {
  match operation {
    :run_out(pile, _) | :stop(pile, _, _, _, _) if pile == index => :untried
    :rub(pile, is_clean) if pile == index => if is_clean { :passed } else { :smeared }
    else => job.piles[index].rub
  }
}

pub spec fn passes_after(job: Job, operation: Operation, index: Size) -> Int {
  comes_off = operation is :run_out(pile, _) | :stop(pile, _, _, _, _) and pile == index
  job.piles[index].passes_done + if comes_off { 1 } else { 0 }
}

pub spec fn is_turned_after(job: Job, operation: Operation, index: Size) -> Bool {
  (before, passes) = (job.piles[index], job.ticket.passes)
  next = before.passes_done
  match operation {
    :load(pile) if pile == index =>
      before.is_turned or (0 < next < passes.size and passes[next - 1].side != passes[next].side)
    else => before.is_turned and passes_after(job, operation, index) == next
  }
}

pub spec fn stage_after(job: Job, operation: Operation) -> Stage {
  run = job.run else return :plates
  match (run.stage, operation) {
    (:plates, :old_hang_plates | :hang_plates_in(_)) => :register
    (:register, :check_register(register, _)) if register <= job.tolerances.register => :color
    (:color, :read_inks(readings, _)) if job.tolerances.accepts_inks(readings) => :printing
    else => run.stage
  }
}

pub spec fn readings_in(operation: Operation) -> List<InkReading>? {
  match operation {
    :read_inks(readings, _) => readings
    :pull(_, sample) => sample.inks
    else => none
  }
}

// The brief's rule for going through the press, in terms of none of the code's own helpers.
pub spec fn may_go_through(pile: Pile, pass: Size, now: Moment) -> Bool {
  pile.passes_done == pass
    and pile.spoiled < pile.issued
    and pile.held == 0
    and if pass > 0 {
      pile.dry_at is some(end) and end <= now and pile.rub == :passed
    }
}

// The plates are hung, and the feeder is empty or has another pile that hasn't started through.
pub spec fn may_load(job: Job, index: Size, now: Moment) -> Bool {
  run = job.run else return false
  run.stage != :plates
    and index < job.piles.size
    and may_go_through(job.piles[index], run.pass, now)
    and if run.feeder is some(fed) { fed != index and job.piles[fed].counter == 0 }
}

pub spec fn may_begin(job: Job, pass: Size, now: Moment) -> Bool {
  job.status == :open
    and job.run is none
    and pass < job.ticket.passes.size
    and any pile in job.piles { may_go_through(pile, pass, now) }
}

pub spec fn may_hold(job: Job, index: Size, sheets: Int, reason: Str) -> Bool {
  pile = job.piles.get(index) else return false
  job.status == :open
    and job.feeder() != index
    and pile.unchecked == 0
    and 0 < sheets <= pile.good()
    and not reason.is_blank()
}

pub spec fn may_stop(job: Job, operation: Operation) -> Bool {
  operation is :stop(pile, rest, counter, _, reason)
    and job.run is some(run)
    and run.stage == :printing
    and run.feeder == pile
    and rest == job.piles.size
    and counter > 0
    and counter >= job.piles[pile].counter
    and split_off(job, operation, pile) > 0
    and not reason.is_blank()
}

pub spec fn may_return(job: Job, index: Size, sheets: Int) -> Bool {
  pile = job.piles.get(index) else return false
  job.status == :open
    and pile.passes_done == 0
    and job.feeder() != index
    and 0 < sheets <= pile.good()
}
