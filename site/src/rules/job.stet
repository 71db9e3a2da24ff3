// Where a job stands, and what each operation does to it.
import ./edition { Edition, current_edition }
import ./ink { Places }
import ./operation { Operation }
import ./pile { Pile, Sheets }
import ./readings { InkReading, Sample, Tolerances, usual_tolerances }
import ./refusal { Refusal }
import ./run { Run, Stage }
import ./ticket { Pass, Quantity, Ticket }

pub type Status = open | finished | canceled

pub type Job {
  pub readonly ticket: Ticket,
  // This starts as the ticket's, and the customer may agree to another.
  pub readonly order: Quantity,
  pub readonly tolerances: Tolerances = usual_tolerances,
  // Sheets that go back to stock come off those issued.
  pub readonly issued: Int = 0,
  pub readonly returned: Int = 0,
  pub readonly piles: List<Pile> = [],
  pub readonly run: Run? = none,
  pub readonly status: Status = :open,
}
  // Good, held and spoiled sheets add up to the paper issued.
  claim @piles.sum(good_in) + @piles.sum(held_in) + @piles.sum(spoiled_in) == @issued

  // The press runs one of the ticket's passes, on a pile that has had just those before it.
  claim if @run is some(run) {
    run.pass < @ticket.passes.size
      and if run.feeder is some(fed) { fed < @piles.size and @piles[fed].passes_done == run.pass }
  }

  // No pile has more passes than the ticket.
  claim every pile in @piles { pile.passes_done <= @ticket.passes.size }

  // Only the pile in the feeder has sheets waiting to be printed.
  claim every index, pile in @piles {
    if pile.unprinted > 0 { @run is some(run) and run.feeder == index }
  }

  // No more of that pile's surviving sheets count as printed than the counter has seen.
  claim if @run is some(run) and run.feeder is some(fed) and @piles.get(fed) is some(pile) {
    pile.unchecked + pile.cleared + pile.held <= pile.counter
  }

  // A white pile that's out of the feeder has never had a sheet counted through the press.
  claim every index, pile in @piles {
    if pile.passes_done == 0 and pile.counter > 0 { @run is some(run) and run.feeder == index }
  }

  // No sheet leaves a pass unjudged, and no pull reaches back past a wash-up: any sheets that one
  // could hold were printed by the pass that's running.
  claim every index, pile in @piles {
    if pile.recent() > 0 {
      @run is some(run)
        and run.stage == :printing
        and if run.feeder == index { pile.counter > 0 } else { pile.passes_done == run.pass + 1 }
    }
  }

  // A job is closed only off the press, so never with unjudged sheets.
  claim @status == :open or @run is none

fn good_in(pile: Pile) -> Int { pile.good() }
fn held_in(pile: Pile) -> Int { pile.held }
fn spoiled_in(pile: Pile) -> Int { pile.spoiled }

pub fn Job.new(ticket: Ticket) -> Job {
  claim result.ticket == ticket and result.order == ticket.order and result.piles.is_empty()

  Job { ticket, order: ticket.order }
}

pub fn Job.good(self) -> Int { @piles.sum(good_in) }
pub fn Job.held(self) -> Int { @piles.sum(held_in) }
pub fn Job.spoiled(self) -> Int { @piles.sum(spoiled_in) }
pub fn Job.unchecked(self) -> Int { @piles.sum(pile => Int(pile.unchecked)) }

// These are the totals that the page and the record show.
pub proof fn totals_add_up(job: Job) {
  claim job.good() + job.held() + job.spoiled() == job.issued
  claim job.held() == job.piles.sum(pile => Int(pile.held))
  claim job.spoiled() == job.piles.sum(pile => Int(pile.spoiled))
}

pub fn Job.is_open(self) -> Bool { @status == :open }

pub fn Job.is_drying(self, now: Moment) -> Bool {
  claim result == any pile in @piles {
    pile.good() + pile.held > 0 and pile.dry_at is some(end) and now < end
  }

  @piles.any(pile => pile.has_sheets() and pile.is_drying(now))
}

pub fn Job.pass_on_press(self) -> Pass? { @ticket.passes[(try @run).pass] }

pub fn Job.feeder(self) -> Size? { (try @run).feeder }

// After a failed pull, the next is due as soon as the fault has been put right.
pub fn Job.pull_due_at(self) -> Moment? {
  run = try @run
  has_sheets_to_judge = @piles[try run.feeder].unprinted > 0 or @unchecked() > 0
  if run.stage != :printing or not has_sheets_to_judge { return none }
  if run.has_fault { run.checked_at } else { run.checked_at + 1m * @tolerances.pull_every }
}

// The good sheets that have to come off the last pass.
pub fn Job.needed_at_finishing(self) -> Int { @order + @ticket.finishing }

// guarantees.stet has the rest of what this is proved to do, under each of the brief's rules.
pub fn Job.apply(edit self, operation: Operation, now: Moment, edition: Edition = current_edition) {
  claim if fails { identical(self, old self) }

  // A job is on the press from a pass's beginning to its wash-up. The shop's proof that only one
  // job is on it relies on this.
  claim if succeeds {
    (@run is none)
      == (operation is :wash_up(_, _) or (old @run is none and operation is not :begin(_)))
  }

  if not @is_open() and operation is not :note(_) | :move_clock(_) { fail Refusal.job_closed }
  match operation {
    :issue(pile, sheets) => @issue(pile, sheets)
    :begin(pass) => @begin(pass, now)
    :old_hang_plates => @hang_plates(none)
    :hang_plates_in(places) => @hang_plates(places)
    :load(pile) => @load(pile, now)
    :check_register(register, used) => {
      @make_ready(:register, used, @tolerances.accepts_register(register), now)
    }
    :read_inks(readings, used) => {
      @check_inks(readings)
      @make_ready(:color, used, @tolerances.accepts_inks(readings), now)
    }
    :pull(counter, sample) => @pull(counter, sample, now, edition)
    :run_out(pile, jammed) => @run_out(pile, jammed, now)
    :stop(pile, rest, counter, jammed, reason) => @stop(pile, rest, counter, jammed, reason, now)
    :wash_up(_, _) => @wash_up()
    :rub(pile, is_clean) => {
      @check_pile(pile)
      @piles[pile].check_rub(is_clean, now, 1m * @tolerances.drying_after_smear)
    }
    :sort(pile, saved, spoiled) => {
      @check_pile(pile)
      @piles[pile].sort(saved, spoiled)
    }
    :write_off(pile, sheets, _) => @write_off(pile, sheets, edition)
    :feeder_write_off(pile, sheets, were_printed, _) => @write_off_kind(pile, sheets, were_printed)
    :hold(pile, sheets, reason) => @hold(pile, sheets, reason)
    :return_to_stock(pile, sheets) => @return_to_stock(pile, sheets)
    :adjust(tolerances) => @tolerances = tolerances
    :change_order(order, _) => @order = order
    :note(_) | :move_clock(_) => {}
    :finish => {
      if @obstacle_to_finishing(now) is some(refusal) { fail refusal }
      @status = :finished
    }
    :cancel => {
      if @run is not none { fail Refusal.press_busy }
      @status = :canceled
    }
  }
}

// This is `apply` in a form that a claim can call.
pub fn Job.after(self, operation: Operation, now: Moment, edition: Edition) -> Job {
  var job = copy self
  job.apply(operation, now, edition)
  job
}

// The sheets that a stop would put in its new pile. It's none for one that would be refused, and
// for any other operation.
pub fn Job.rest_size(self, operation: Operation, now: Moment, edition: Edition) -> Int? {
  :stop(_, rest, _, _, _) = operation else return none
  stopped = @after(operation, now, edition) catch _ { return none }
  stopped.piles[rest].good()
}

fn Job.check_pile(self, pile: Size) {
  if pile >= @piles.size { fail Refusal.no_such_pile }
}

fn Job.check_inks(self, readings: [InkReading]) {
  pass = @pass_on_press() else fail Refusal.out_of_step
  if readings.map(reading => reading.ink) != pass.inks() { fail Refusal.wrong_inks }
}

fn Job.run_at(self, stage: Stage) -> Run {
  if @run is some(run) and run.stage == stage { run } else { fail Refusal.out_of_step }
}

// An issue names its pile, so that striking one out can't give a later pile another's letter.
fn Job.issue(edit self, pile: Size, sheets: Sheets) {
  if pile != @piles.size { fail Refusal.pile_out_of_turn }
  if sheets == 0 { fail Refusal.no_sheets }
  @piles.push(Pile(sheets))
  @issued += sheets
}

// The passes that some pile has as its next, in order.
pub fn Job.passes_awaited(self) -> List<Size> {
  var passes = List<Size>()
  for pass in 0..@ticket.passes.size {
    if @piles.any(pile => pile.awaits(pass)) { passes.push(pass) }
  }

  passes
}

pub fn Job.has_pile_ready_for(self, pass: Size, now: Moment) -> Bool {
  pass < @ticket.passes.size and @piles.any(pile => pile.awaits(pass) and pile.is_ready(now))
}

fn Job.begin(edit self, pass: Size, now: Moment) {
  proved require @is_open()

  if @run is not none { fail Refusal.press_busy }
  if not @has_pile_ready_for(pass, now) { fail Refusal.no_pile_ready }
  @run = Run { pass, checked_at: now }
}

// `places` is none for old plates.
fn Job.hang_plates(edit self, places: Places?) {
  run = @run_at(:plates)
  pass = @ticket.passes[run.pass]
  if places is some(named) and not named.has_just(pass.ink, pass.second_ink) {
    fail Refusal.wrong_plates
  }

  @run = Run { ..run, stage: :register }
}

// A pile that hasn't started through may still be swapped for another.
pub fn Job.is_feeder_busy(self) -> Bool { @feeder() is some(pile) and @piles[pile].counter > 0 }

// The pile whose sheets the operation would take out of the feeder as unprinted. Until its first
// pull, only the operator knows whether they are.
pub fn Job.pile_put_back_by(self, operation: Operation) -> Size? {
  pile = try @feeder()
  if operation is :load(_) | :wash_up(_, _) and @piles[pile].unprinted > 0 { pile } else { none }
}

// Why the press can't take this pile, whatever state the pile is in.
pub fn Job.obstacle_at_press(self, pile: Size) -> Refusal? {
  run = @run else return :out_of_step
  if run.stage == :plates { return :out_of_step }
  if pile >= @piles.size { return :no_such_pile }
  if @is_feeder_busy() or run.feeder == pile { return :feeder_busy }
  if not @piles[pile].awaits(run.pass) { return :wrong_pass }
  none
}

pub fn Job.can_load(self, pile: Size, now: Moment) -> Bool {
  @obstacle_at_press(pile) is none and @piles[pile].is_ready(now)
}

fn Job.load(edit self, pile: Size, now: Moment) {
  claim succeeds == old @can_load(pile, now)

  if @obstacle_at_press(pile) is some(refusal) { fail refusal }
  swapped_out = @feeder()
  @piles[pile].load(now)
  if swapped_out is some(previous) { @piles[previous].unload() }
  if edit @run is some(run) {
    run.feeder = pile
    if @ticket.changes_side(run.pass) { @piles[pile].mark_turned() }
  }
}

fn Job.make_ready(edit self, stage: Stage, used: Sheets, is_good: Bool, now: Moment) {
  var run = @run_at(stage)
  pile = run.feeder else fail Refusal.feeder_empty
  @piles[pile].waste(used)
  run.make_ready_used += used
  run.checked_at = now
  if is_good {
    run.stage = if stage == :register { :color } else { :printing }
  }

  @run = run
}

fn Job.pull(edit self, counter: Sheets?, sample: Sample, now: Moment, edition: Edition) {
  // A failed pull holds all that's been printed since the last good one, in every pile. A good one
  // holds nothing, and releases nothing that's already held.
  claim if succeeds {
    every index, before in old @piles {
      just_printed = if old @feeder() == index { (counter else 0) - before.counter } else { 0 }
      sorted = if edition == :first { 0 } else { before.recent_cleared }
      to_hold = if @tolerances.accepts(sample) {
        0
      } else {
        sorted + before.unchecked + just_printed
      }

      @piles[index].held == before.held + to_hold and @piles[index].unchecked == 0
    }
  }

  // The next pull is timed from this one, and is due at once if this one failed.
  claim if succeeds {
    @run is some(after)
      and after.checked_at == now
      and after.has_fault != @tolerances.accepts(sample)
  }

  run = @run_at(:printing)
  @check_inks(sample.inks)
  match (run.feeder, counter) {
    (some(pile), some(count)) => @piles[pile].print_up_to(count)
    (none, none) => {}
    else => fail Refusal.out_of_step
  }

  if @unchecked() == 0 { fail Refusal.nothing_printed }
  is_good = @tolerances.accepts(sample)
  @piles = @piles.map(pile => pile.after_pull(is_good, edition))
  @run = Run { ..run, checked_at: now, has_fault: not is_good }
}

fn Job.run_out(edit self, pile: Size, jammed: Sheets, now: Moment) {
  run = @run_at(:printing)
  if run.feeder != pile { fail Refusal.out_of_step }
  @piles[pile].waste(jammed)
  @piles[pile].run_out(now, 1m * @tolerances.drying)
  @run = Run { ..run, feeder: none }
}

// Like an issue, a stop names its new pile, so that no correction can change a pile's letter.
fn Job.stop(
  edit self,
  pile: Size,
  rest: Size,
  counter: Sheets,
  jammed: Sheets,
  reason: Str,
  now: Moment,
) {
  // No white sheet gets credit for the pass, and no wet one is left where it can go through again.
  claim if succeeds {
    (printed, unprinted) = (@piles[pile], @piles[rest])
    printed.good() + printed.held <= counter
      and unprinted.good() + counter + jammed == old (@piles[pile].counter + @piles[pile].unprinted)
      and every later: Moment { not printed.is_ready(later) }
  }

  // No paper is made or lost, and nothing is spoiled but the jam.
  claim if succeeds {
    @issued == old @issued
      and (@good(), @held(), @spoiled())
        == (old @good() - jammed, old @held(), old @spoiled() + jammed)
  }

  // A pull can still hold all that it could before, and all that has been printed since the last.
  claim if succeeds {
    every index, before in old @piles {
      @piles[index].recent()
        == before.recent() + if index == pile { counter - before.counter } else { 0 }
    }
  }

  run = @run_at(:printing)
  if run.feeder != pile { fail Refusal.out_of_step }
  if rest != @piles.size { fail Refusal.pile_out_of_turn }
  if reason.is_blank() { fail Refusal.stop_unexplained }
  unprinted = @piles[pile].stop(pile, counter, jammed, now, 1m * @tolerances.drying)
  @piles.push(unprinted)
  @run = Run { ..run, feeder: none }
}

// A pass may be broken off between piles, but never with sheets that no pull has judged.
pub fn Job.obstacle_to_wash_up(self) -> Refusal? {
  if @run is none { return :out_of_step }
  if @is_feeder_busy() { return :feeder_busy }
  if @unchecked() > 0 { return :needs_closing_pull }
  none
}

fn Job.wash_up(edit self) {
  if @obstacle_to_wash_up() is some(refusal) { fail refusal }
  if @feeder() is some(pile) { @piles[pile].unload() }
  @piles = @piles.map(pile => pile.settled())
  @run = none
}

// A write-off that doesn't say whether its sheets were printed.
fn Job.write_off(edit self, pile: Size, sheets: Sheets, edition: Edition) {
  // The pile in the feeder has both kinds, so only the first edition allows this there. It didn't
  // ask, and took unprinted ones.
  claim if old @feeder() == pile {
    if edition == :first {
      takes_unprinted(old @piles[pile], @piles[pile], sheets, succeeds)
    } else {
      fails
    }
  }

  @check_write_off(pile, sheets)
  if @feeder() != pile { return @piles[pile].write_off(sheets) }
  if edition != :first { fail Refusal.kind_not_given }
  @piles[pile].waste(sheets)
}

// A write-off that says whether its sheets have had the pass that's on the press.
fn Job.write_off_kind(edit self, pile: Size, sheets: Sheets, were_printed: Bool) {
  // The pile in the feeder can lose only sheets of the kind that's named, and any of those.
  claim if old @feeder() == pile {
    if were_printed {
      succeeds == (0 < sheets <= old @piles[pile].cleared)
        and @piles[pile].unprinted == old @piles[pile].unprinted
    } else {
      takes_unprinted(old @piles[pile], @piles[pile], sheets, succeeds)
    }
  }

  @check_write_off(pile, sheets)
  if @feeder() != pile {
    // A correction, or another tab, may have moved the pile since the operator was asked.
    has_had_pass = @run is some(run) and @piles[pile].passes_done > run.pass
    if were_printed != has_had_pass { fail Refusal.none_of_that_kind }
    @piles[pile].write_off(sheets)
  } else if were_printed {
    if sheets > @piles[pile].cleared { fail Refusal.too_few_counted }
    @piles[pile].write_off(sheets)
  } else {
    @piles[pile].waste(sheets)
  }
}

// A write-off of unprinted sheets is accepted for any that the feeder has, and takes no others.
spec fn takes_unprinted(before: Pile, after: Pile, sheets: Int, is_accepted: Bool) -> Bool {
  is_accepted == (0 < sheets <= before.unprinted)
    and (after.unchecked, after.cleared) == (before.unchecked, before.cleared)
    and if is_accepted { after.unprinted == before.unprinted - sheets }
}

fn Job.check_write_off(self, pile: Size, sheets: Sheets) {
  @check_pile(pile)
  if sheets == 0 { fail Refusal.no_sheets }
}

fn Job.hold(edit self, pile: Size, sheets: Sheets, reason: Str) {
  @check_pile(pile)
  if @feeder() == pile { fail Refusal.hold_in_feeder }
  if reason.is_blank() { fail Refusal.hold_unexplained }
  @piles[pile].hold(sheets)
}

fn Job.return_to_stock(edit self, pile: Size, sheets: Sheets) {
  @check_pile(pile)
  if @feeder() == pile { fail Refusal.return_in_feeder }
  @piles[pile].return_to_stock(sheets)
  @issued -= sheets
  @returned += sheets
}

pub fn Job.obstacle_to_finishing(self, now: Moment) -> Refusal? {
  // The bindery never gets too few sheets, or any that are half printed, unjudged, wet or unsorted.
  claim if result is none {
    @good() >= @order + @ticket.finishing and every pile in @piles {
      if pile.good() + pile.held > 0 {
        pile.passes_done >= @ticket.passes.size and pile.unchecked == 0 and pile.is_ready(now)
      }
    }
  }

  if @run is not none { return :press_busy }
  if @piles.any(pile => pile.has_sheets() and pile.passes_done < @ticket.passes.size) {
    return :passes_remain
  }

  if @piles.first_where(pile => pile.has_sheets() and not pile.is_ready(now)) is some(waiting) {
    return waiting.obstacle(now)
  }

  if @good() < @needed_at_finishing() { return :too_few_to_finish }
  none
}
