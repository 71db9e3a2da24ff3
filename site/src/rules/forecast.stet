// Compares the sheets that survive with what the rest of the job is expected to need.
import ./job { Job }
import ./pile { Sheets }
import ./readings { Sample, WastePercent, on_target }

const most_paper = 1_000_000

pub type Outlook = covered | depends_on_sorting | short

pub data Forecast {
  // What each pass is still expected to spoil.
  losses: List<Int>,
  // The order, its finishing and those losses.
  needed: Int,
  // This is negative if the job is short. Held sheets don't count until they're sorted.
  spare: Int,
  spare_if_all_saved: Int,
}

pub fn Forecast.new(job: Job) -> Forecast {
  claim result.spare == job.good() - job.order - job.ticket.finishing - result.losses.sum()

  waiting = waiting_by_pass(job, counts_held: false)
  losses = expected_losses(job, waiting)
  needed = job.needed_at_finishing() + losses.sum()
  losses_with_held = expected_losses(job, waiting_by_pass(job, counts_held: true)).sum()
  Forecast {
    losses,
    needed,
    spare: job.good() - needed,
    spare_if_all_saved: job.good() + job.held() - job.needed_at_finishing() - losses_with_held,
  }
}

pub fn Forecast.outlook(self) -> Outlook {
  // A job that's short by even one sheet is never shown as covered.
  claim (result == :covered) == (@spare >= 0)

  if @spare >= 0 {
    :covered
  } else if @spare_if_all_saved >= 0 {
    :depends_on_sorting
  } else {
    :short
  }
}

// The least white paper that would cover the order, once it has caught up through every pass. It's
// none if no single issue would be enough.
pub fn make_up(job: Job) -> Sheets? {
  claim if result is some(sheets) {
    spare_with(job, sheets) >= 0 and (sheets == 0 or spare_with(job, sheets - 1) < 0)
  } else {
    spare_with(job, most_paper) < 0
  }

  if spare_with(job, 0) >= 0 { return 0 }
  if spare_with(job, most_paper) < 0 { return none }
  var too_few: Sheets = 0, enough: Sheets = most_paper
  while enough - too_few > 1 {
    // The search closes in on an amount that is enough, where a sheet less is not.
    invariant too_few < enough and spare_with(job, too_few) < 0 <= spare_with(job, enough)

    middle = (too_few + enough) / 2
    if spare_with(job, middle) >= 0 { enough = middle } else { too_few = middle }
  }

  enough
}

// The sheets that would be spare if this much more paper were issued.
pub fn spare_with(job: Job, white: Int) -> Int {
  var waiting = waiting_by_pass(job, counts_held: false)
  waiting[0] += white
  job.good() + white - job.needed_at_finishing() - expected_losses(job, waiting).sum()
}

// The good sheets in each part of a stopped pile, and the job's spare ones once it's off the press.
pub data StopCost { printed: Int, rest: Int, spare: Int }

// Tries out a stop of the pile in the feeder, a good closing pull if one is needed, and a wash-up.
// It's none if the stop would be refused.
pub fn cost_of_stop(take job: Job, counter: Sheets, jammed: Sheets, now: Moment) -> StopCost? {
  (pile, rest) = (try job.feeder(), job.piles.size)
  perfect = Sample { register: 0, inks: on_target((try job.pass_on_press()).inks()) }
  {
    job.apply(:stop(pile, rest, counter, jammed, "Trial"), now)
    if job.unchecked() > 0 { job.apply(:pull(none, perfect), now) }
    job.apply(:wash_up(false, false), now)
  } catch _ {
    return none
  }

  StopCost {
    printed: job.piles[pile].good(),
    rest: job.piles[rest].good(),
    spare: Forecast(job).spare,
  }
}

// The sheets that would be spare after a return to stock. It's none if that would be refused.
pub fn spare_after_return(take job: Job, pile: Size, sheets: Sheets, now: Moment) -> Int? {
  job.apply(:return_to_stock(pile, sheets), now) catch _ { return none }
  Forecast(job).spare
}

// How many sheets have each pass as their next. The last item is those that have had them all.
fn waiting_by_pass(job: Job, counts_held: Bool) -> List<Int> {
  var waiting = List.filled(job.ticket.passes.size + 1, 0)
  for index, pile in job.piles {
    waiting[pile.passes_done] += pile.unprinted

    // What has left the feeder is a pass ahead of its pile.
    next = if job.feeder() == index { pile.passes_done + 1 } else { pile.passes_done }
    waiting[next] += pile.unchecked + pile.cleared + if counts_held { pile.held } else { 0 }
  }

  waiting
}

// Piles that are behind are taken to catch up, and to share a make-ready with those ahead. They
// can't share one with the pass that's on the press, since that has to be washed up first.
fn expected_losses(job: Job, waiting: [Int]) -> List<Int> {
  (make_ready, waste) = (job.tolerances.make_ready, job.tolerances.running_waste)
  var losses = List<Int>(), catching_up = 0
  for pass in 0..job.ticket.passes.size {
    lost = if job.run is some(run) and run.pass == pass {
      still_to_use = if run.stage == :printing {
        0
      } else {
        max(0, make_ready - run.make_ready_used)
      }

      loss(waiting[pass], still_to_use, waste) + loss(catching_up, make_ready, waste)
    } else {
      loss(waiting[pass] + catching_up, make_ready, waste)
    }

    losses.push(lost)
    catching_up += waiting[pass] - lost
  }

  losses
}

// What one run is expected to spoil of the sheets that it's given.
fn loss(sheets: Int, make_ready: Int, waste: WastePercent) -> Int {
  // No run is counted on to make sheets, or to spoil more than it has.
  claim if sheets >= 0 and make_ready >= 0 { 0 <= result <= sheets }

  if sheets <= make_ready { return sheets }
  make_ready + ((sheets - make_ready) * waste.units).ceil_div(1000)
}
