// A pile is a lift of paper that stays together from the stockroom to finishing, unless it's
// stopped partway through a pass.
import ./edition { Edition }
import ./refusal { Refusal }

pub type Sheets = Int where 0 <= it <= 1_000_000, "Enter a whole number from 0 to 1,000,000."
pub type Rub = untried | smeared | passed

// Every sheet is in one of five places, and those in the first three count as good.
pub type Pile {
  // This is the pile's share of the job's paper, which a stop divides and a return lessens.
  pub readonly issued: Sheets,
  // These are waiting in the feeder.
  pub readonly unprinted: Sheets = 0,
  // These have been printed since the last pull, so the next one decides what becomes of them.
  pub readonly unchecked: Sheets = 0,
  // These are white paper, or a good pull or a sort has vouched for them.
  pub readonly cleared: Sheets,
  pub readonly held: Sheets = 0,
  pub readonly spoiled: Sheets = 0,
  // Of the cleared and the held sheets, these are recent: they've been printed since the last good
  // pull of the setup that's on the press. A sort doesn't put them beyond the next pull's reach.
  pub readonly recent_cleared: Sheets = 0,
  pub readonly recent_held: Sheets = 0,
  // The press counter starts from zero each time that a pile is loaded.
  pub readonly counter: Sheets = 0,
  pub readonly passes_done: Size = 0,
  pub readonly dry_at: Moment? = none,
  pub readonly timer_started_at: Moment? = none,
  pub readonly rub: Rub = :untried,
  // It already lies as it goes in for its next pass.
  pub readonly is_turned: Bool = false,
  // The pile that this is the rest of, if a stop made it.
  pub readonly came_from: Size? = none,
  // A return took the last of its sheets.
  pub readonly is_returned: Bool = false,
}
  claim @unprinted + @unchecked + @cleared + @held + @spoiled == @issued
  claim @recent_cleared <= @cleared and @recent_held <= @held
  // Only white paper has no timer.
  claim (@dry_at is none) == (@passes_done == 0)

pub fn Pile.new(sheets: Sheets) -> Pile { Pile { issued: sheets, cleared: sheets } }

pub fn Pile.good(self) -> Int { @unprinted + @unchecked + @cleared }

// The surviving sheets that have been printed since this setup's last good pull.
pub spec fn Pile.recent(self) -> Int { @unchecked + @recent_cleared + @recent_held }

pub fn Pile.has_sheets(self) -> Bool { @spoiled < @issued }

pub fn Pile.awaits(self, pass: Size) -> Bool { @has_sheets() and @passes_done == pass }

pub fn Pile.is_white(self) -> Bool { @passes_done == 0 }

pub fn Pile.is_drying(self, now: Moment) -> Bool { @dry_at is some(end) and now < end }

pub fn Pile.is_rub_due(self, now: Moment) -> Bool {
  not @is_white() and not @is_drying(now) and @rub != :passed
}

// The first thing that keeps the pile from going through the press.
pub fn Pile.obstacle(self, now: Moment) -> Refusal? {
  if @is_drying(now) { return :still_drying }
  if @is_rub_due(now) { return :not_rubbed }
  if @held > 0 { return :not_sorted }
  none
}

pub fn Pile.is_ready(self, now: Moment) -> Bool {
  claim if @dry_at is some(end) { result == (now >= end and @rub == :passed and @held == 0) }

  @obstacle(now) is none
}

pub fn Pile.load(edit self, now: Moment) {
  claim succeeds == (old self).is_ready(now)
  claim if fails { identical(self, old self) } else { @good() == old @good() }

  if @obstacle(now) is some(refusal) { fail refusal }
  self = Pile {
    ..self,
    unprinted: @unprinted + @cleared,
    cleared: 0,
    recent_cleared: 0,
    counter: 0,
  }
}

pub fn Pile.mark_turned(edit self) { @is_turned = true }

// Takes the pile back out of the feeder before any of it has been printed.
pub fn Pile.unload(edit self) {
  self = Pile { ..self, cleared: @cleared + @unprinted, unprinted: 0 }
}

// Spoils sheets on their way through the press, as make-ready and jams do.
pub fn Pile.waste(edit self, sheets: Sheets) {
  if sheets > @unprinted { fail Refusal.too_few_sheets }
  @unprinted -= sheets
  @spoiled += sheets
}

pub fn Pile.print_up_to(edit self, counter: Sheets) {
  if counter < @counter { fail Refusal.counter_went_back }
  printed = counter - @counter
  if printed > @unprinted { fail Refusal.too_few_sheets }
  @unprinted -= printed
  @unchecked += printed
  @counter = counter
}

// Prints the rest of the pile, and starts its timer.
pub fn Pile.run_out(edit self, now: Moment, drying: Duration) {
  // An earlier pass's timer and rub check never vouch for fresh ink.
  claim @dry_at == now + drying and @rub == :untried

  @unchecked += @unprinted
  @unprinted = 0
  @passes_done += 1
  @timer_started_at = now
  @dry_at = now + drying
  @rub = :untried
  @is_turned = false
}

// Ends the pile's run at the counter, and returns its unprinted sheets as a pile of their own.
// `index` is this pile's place in its job.
pub fn Pile.stop(
  edit self,
  index: Size,
  counter: Sheets,
  jammed: Sheets,
  now: Moment,
  drying: Duration,
) -> Pile {
  if counter < @counter { fail Refusal.counter_went_back }
  if counter == 0 { fail Refusal.stop_at_zero }
  left = @unprinted - (counter - @counter) - jammed
  if left <= 0 { fail Refusal.nothing_left }

  rest = Pile {
    issued: left,
    cleared: left,
    passes_done: @passes_done,
    dry_at: @dry_at,
    timer_started_at: @timer_started_at,
    rub: @rub,
    is_turned: true,
    came_from: index,
  }

  self = Pile {
    ..self,
    issued: @issued - left,
    unprinted: counter - @counter,
    spoiled: @spoiled + jammed,
    counter,
  }

  @run_out(now, drying)
  rest
}

// No pull reaches back past a good one, or past a wash-up.
pub fn Pile.settled(self) -> Pile { Pile { ..self, recent_cleared: 0, recent_held: 0 } }

// A good pull clears the unchecked sheets. A failed one holds them, and the recent ones that were
// sorted, since nobody was looking for this fault then.
pub fn Pile.after_pull(self, is_good: Bool, edition: Edition) -> Pile {
  if is_good {
    return Pile { ..@settled(), unchecked: 0, cleared: @cleared + @unchecked }
  }

  held_again = if edition == :first { 0 } else { @recent_cleared }
  Pile {
    ..self,
    unchecked: 0,
    cleared: @cleared - held_again,
    recent_cleared: @recent_cleared - held_again,
    held: @held + @unchecked + held_again,
    recent_held: @recent_held + @unchecked + held_again,
  }
}

// A pile that smears goes back on its timer for `more_drying`.
pub fn Pile.check_rub(edit self, is_clean: Bool, now: Moment, more_drying: Duration) {
  if @is_drying(now) { fail Refusal.still_drying }
  if not @is_rub_due(now) { fail Refusal.no_rub_due }
  if is_clean {
    @rub = :passed
  } else {
    self = Pile { ..self, rub: :smeared, timer_started_at: now, dry_at: now + more_drying }
  }
}

// The held sheets may be sorted a few at a time. The newer are saved first and the older spoiled
// first, so a pull that fails later can't hold too few.
pub fn Pile.sort(edit self, saved: Sheets, spoiled: Sheets) {
  claim succeeds == (0 < saved + spoiled <= old @held)
  claim if succeeds {
    @good() == old @good() + saved and @spoiled == old @spoiled + spoiled
  }

  if saved + spoiled == 0 { fail Refusal.no_sheets }
  if saved + spoiled > @held { fail Refusal.too_few_held }
  recent_saved = min(saved, @recent_held)
  @held -= saved + spoiled
  @recent_held = min(@recent_held - recent_saved, @held)
  @recent_cleared += recent_saved
  @cleared += saved
  @spoiled += spoiled
}

// Spoils good sheets that aren't waiting in the feeder. Nobody knows which they were, so the oldest
// go first, and a pull that fails later can't hold too few.
pub fn Pile.write_off(edit self, sheets: Sheets) {
  if sheets > @cleared + @unchecked { fail Refusal.too_few_sheets }
  from_cleared = min(sheets, @cleared)
  @cleared -= from_cleared
  @recent_cleared = min(@recent_cleared, @cleared)
  @unchecked -= sheets - from_cleared
  @spoiled += sheets
}

// Holds cleared sheets for a fault that was found late, in a write-off's order.
pub fn Pile.hold(edit self, sheets: Sheets) {
  if @unchecked > 0 { fail Refusal.hold_unjudged }
  if sheets == 0 { fail Refusal.no_sheets }
  if sheets > @cleared { fail Refusal.too_few_good }
  recent = max(0, sheets - (@cleared - @recent_cleared))
  @cleared -= sheets
  @recent_cleared -= recent
  @held += sheets
  @recent_held += recent
}

// Only good sheets go back. Spoiled ones are no use to the stockroom, and held ones may not be.
pub fn Pile.return_to_stock(edit self, sheets: Sheets) {
  // A white pile has printed sheets only while it's in the feeder.
  proved require not @is_white() or @recent() == 0

  if not @is_white() { fail Refusal.return_printed }
  if sheets == 0 { fail Refusal.no_sheets }
  if sheets > @cleared { fail Refusal.too_few_good }
  @cleared -= sheets
  @issued -= sheets
  @is_returned = not @has_sheets()
}

// Piles are lettered as a spreadsheet's columns are.
pub fn pile_name(index: Size) -> Text {
  letter = "{Char(u8(65 + index % 26))}"
  if index < 26 { letter } else { pile_name(index / 26 - 1) + letter }
}
