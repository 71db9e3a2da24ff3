// Checks a job against a slow model that follows every sheet by itself. The model decides for
// itself what's allowed and which readings pass, so it mustn't call the code that it checks.
import random
import ./edition { Edition, current_edition }
import ./examples { good_sample, two_sided_leaflet }
import ./ink { Density, Places }
import ./job { Job }
import ./operation { Operation }
import ./readings { InkReading, Millimeters, Sample, Tolerances }
import ./ticket { Ticket }

const most_piles = 5
const most_rests = 2  // A stop may go this far past that.

// It has two passes in black, and an order that a few small piles can fill.
pub fn small_leaflet() -> Ticket { Ticket { ..two_sided_leaflet(), order: 30, finishing: 5 } }

// A sheet is fresh from its impression until the next pull.
pub type State = good | fresh | held | spoiled

// `serial` numbers the job's impressions, and is that of the sheet's latest.
type Sheet { impressions: Int = 0, serial: Int = 0, state: State = :good }

type Skid {
  sheets: List<Sheet>,
  passes: Int = 0,
  dry_at: Moment? = none,
  is_rubbed: Bool = false,
  came_from: Size? = none,
}

type Step = off_press | plates | register | color | printing | closed

pub type Model {
  skids: List<Skid> = [],
  limits: Tolerances = Tolerances {},
  order: Int = 30,
  step: Step = :off_press,
  pass: Int = 0,
  feeder: Size? = none,
  counter: Int = 0,
  serial: Int = 0,
  // The serial that had been reached at the last good pull or wash-up.
  settled: Int = 0,
  stockroom: List<Sheet> = [],
}

fn Sheet.is_good(self) -> Bool { @state is :good | :fresh }

fn Sheet.awaits(self, pass: Int) -> Bool { @state == :good and @impressions == pass }

fn Skid.count(self, state: State) -> Int { @sheets.count(sheet => sheet.state == state) }

fn Skid.survivors(self) -> List<Sheet> { @sheets.filter(sheet => sheet.state != :spoiled) }

fn Skid.is_dry(self, now: Moment) -> Bool { @dry_at is some(end) and end <= now }

fn Skid.is_ready(self, now: Moment) -> Bool {
  @count(:held) == 0 and (@passes == 0 or (@is_dry(now) and @is_rubbed))
}

fn Skid.can_have(self, pass: Int, now: Moment) -> Bool {
  @passes == pass and @is_ready(now) and not @survivors().is_empty()
}

// It takes the oldest sheets, unless it's told otherwise.
fn Skid.change(edit self, count: Int, from: State, to: State, newest: Bool = false) {
  @sheets.sort_by(sheet => if newest { -sheet.serial } else { sheet.serial })
  for _ in 0..count {
    at = @sheets.find_where(sheet => sheet.state == from) else panic("there's no such sheet")
    @sheets[at].state = to
  }
}

pub fn Model.new() -> Model { Model {} }

pub fn Model.is_on_press(self) -> Bool { @step != :off_press and @step != :closed }

pub fn Model.count(self, state: State) -> Int { @skids.sum(skid => skid.count(state)) }

fn Model.in_feeder(self) -> Int {
  pile = @feeder else return 0
  @skids[pile].sheets.count(sheet => sheet.awaits(@pass))
}

fn Model.has_printed(self, sheet: Sheet) -> Bool { @is_on_press() and sheet.impressions > @pass }

// Takes the oldest good sheets that aren't waiting in the feeder.
fn Model.take_out(edit self, pile: Size, count: Int, state: State) {
  @skids[pile].sheets.sort_by(sheet => sheet.serial)
  for _ in 0..count {
    at = @skids[pile].sheets.find_where(
      it => it.is_good() and (@feeder != pile or @has_printed(it))
    ) else panic("there's no such sheet")
    @skids[pile].sheets[at].state = state
  }
}

fn Model.feed(edit self, count: Int, state: State) {
  pile = @feeder else panic("the feeder is empty")
  for _ in 0..count {
    at = @skids[pile].sheets.find_where(it => it.awaits(@pass)) else panic("the pile has run out")
    @serial += 1
    @skids[pile].sheets[at] = Sheet { impressions: @pass + 1, serial: @serial, state }
  }
}

fn Model.take_off(edit self, pile: Size, now: Moment) {
  @feeder = none
  edit skid = @skids[pile]
  (skid.passes, skid.dry_at, skid.is_rubbed) = (@pass + 1, now + 1m * @limits.drying, false)
}

fn Model.is_on_color(self, readings: [InkReading]) -> Bool {
  170 - @limits.density.units <= readings[0].density.units <= 170 + @limits.density.units
}

pub fn Model.finds_fault(self, operation: Operation) -> Bool {
  match operation {
    :check_register(register, _) => register > @limits.register
    :read_inks(readings, _) => not @is_on_color(readings)
    :pull(_, sample) => sample.defect is not none
      or sample.register > @limits.register
      or not @is_on_color(sample.inks)
    :rub(_, false) => true
    else => false
  }
}

pub fn Model.allows(
  self,
  operation: Operation,
  now: Moment,
  edition: Edition = current_edition,
) -> Bool {
  if @step == :closed { return operation is :note(_) | :move_clock(_) }
  is_partway = @feeder is not none and @counter > 0
  match operation {
    :issue(pile, sheets) => pile == @skids.size and sheets > 0
    :begin(pass) => @step == :off_press and pass < 2 and @skids.any(it => it.can_have(pass, now))
    :old_hang_plates => @step == :plates
    :hang_plates_in(places) =>
      @step == :plates and places.both() is [some(:black), none] | [none, some(:black)]
    :load(pile) => @step is :register | :color | :printing
      and not is_partway
      and @feeder != pile
      and @skids.get(pile) is some(skid)
      and skid.can_have(@pass, now)
    :check_register(_, used) => @step == :register and @feeder is not none and used <= @in_feeder()
    :read_inks(_, used) => @step == :color and @feeder is not none and used <= @in_feeder()
    :pull(none, _) => @feeder is none and @count(:fresh) > 0
    :pull(some(counter), _) => @step == :printing
      and @feeder is not none
      and 0 <= counter - @counter <= @in_feeder()
      and (counter > @counter or @count(:fresh) > 0)
    :run_out(pile, jammed) => @step == :printing and @feeder == pile and jammed <= @in_feeder()
    :stop(pile, rest, counter, jammed, reason) => @step == :printing
      and @feeder == pile
      and rest == @skids.size
      and counter >= max(1, @counter)
      and counter - @counter + jammed < @in_feeder()
      and reason != ""
    :wash_up(_, _) => @step != :off_press and not is_partway and @count(:fresh) == 0
    :rub(pile, _) => @skids.get(pile) is some(skid) and skid.is_dry(now) and not skid.is_rubbed
    :sort(pile, saved, spoiled) =>
      @skids.get(pile) is some(skid) and 0 < saved + spoiled <= skid.count(:held)
    :write_off(pile, sheets, _) if @feeder == pile =>
      edition == :first and 0 < sheets <= @in_feeder()
    :feeder_write_off(pile, sheets, were_printed, _) => @skids.get(pile) is some(skid)
      and 0 < sheets <= skid.sheets.count(it => it.is_good() and @has_printed(it) == were_printed)
    :write_off(pile, sheets, _) =>
      @skids.get(pile) is some(skid) and 0 < sheets <= skid.count(:good) + skid.count(:fresh)
    :hold(pile, sheets, reason) => @skids.get(pile) is some(skid)
      and @feeder != pile
      and skid.count(:fresh) == 0
      and 0 < sheets <= skid.count(:good)
      and reason != ""
    :return_to_stock(pile, sheets) => @skids.get(pile) is some(skid)
      and skid.passes == 0
      and @feeder != pile
      and 0 < sheets <= skid.count(:good)
    :adjust(_) | :change_order(_, _) | :note(_) | :move_clock(_) => true
    :finish => @step == :off_press
      and @count(:good) >= @order + 5
      and @skids.all(skid => skid.survivors().is_empty() or skid.can_have(2, now))
    :cancel => @step == :off_press
  }
}

pub fn Model.follow(edit self, operation: Operation, now: Moment, edition: Edition) {
  is_good = not @finds_fault(operation)
  match operation {
    :issue(_, sheets) => @skids.push(Skid { sheets: List.filled(sheets, Sheet {}) })
    :begin(pass) => (@step, @pass) = (:plates, pass)
    :old_hang_plates | :hang_plates_in(_) => @step = :register
    :load(pile) => (@feeder, @counter) = (pile, 0)
    :check_register(_, used) | :read_inks(_, used) => {
      @feed(used, :spoiled)
      if is_good {
        @step = if @step == :register { :color } else { :printing }
      }
    }
    :pull(counter, _) => {
      if counter is some(count) { @feed(count - replace(edit @counter, count), :fresh) }
      if is_good { @settled = @serial }
      for edit skid in @skids {
        for edit sheet in skid.sheets {
          can_hold = sheet.state == :fresh or (sheet.state == :good and edition != :first)
          if can_hold and sheet.serial > @settled { sheet.state = :held }
          if sheet.state == :fresh { sheet.state = :good }
        }
      }
    }
    :run_out(pile, jammed) => {
      @feed(jammed, :spoiled)
      @feed(@in_feeder(), :fresh)
      @take_off(pile, now)
    }
    :stop(pile, _, counter, jammed, _) => {
      @feed(jammed, :spoiled)
      @feed(counter - @counter, :fresh)
      (skid, pass) = (@skids[pile], @pass)
      @skids.push(Skid {
        ..skid,
        sheets: skid.sheets.filter(sheet => sheet.awaits(pass)),
        came_from: pile,
      })

      @skids[pile].sheets.retain(sheet => not sheet.awaits(pass))
      @take_off(pile, now)
    }
    :wash_up(_, _) => (@step, @feeder, @settled) = (:off_press, none, @serial)
    :rub(pile, true) => @skids[pile].is_rubbed = true
    :rub(pile, false) => @skids[pile].dry_at = now + 1m * @limits.drying_after_smear
    :sort(pile, saved, spoiled) => {
      @skids[pile].change(saved, :held, :good, newest: true)
      @skids[pile].change(spoiled, :held, :spoiled)
    }
    :write_off(pile, sheets, _) | :feeder_write_off(pile, sheets, false, _) if @feeder == pile =>
      @feed(sheets, :spoiled)
    :write_off(pile, sheets, _) | :feeder_write_off(pile, sheets, _, _) =>
      @take_out(pile, sheets, :spoiled)
    :hold(pile, sheets, _) => @take_out(pile, sheets, :held)
    :return_to_stock(pile, sheets) => for _ in 0..sheets {
      at = @skids[pile].sheets.find_where(it => it.is_good()) else panic("there's no such sheet")
      @stockroom.push(@skids[pile].sheets.remove(at))
    }
    :adjust(tolerances) => @limits = tolerances
    :change_order(order, _) => @order = order
    :note(_) | :move_clock(_) => {}
    :finish | :cancel => @step = :closed
  }
}

pub fn expect_alike(job: Job, model: Model, now: Moment) {
  expect job.piles.size == model.skids.size and job.is_open() == (model.step != :closed)

  // The office credits just the sheets that went back, and none of them has been through the press.
  expect job.issued == model.skids.sum(skid => skid.sheets.size)
  expect job.returned == model.stockroom.size
  expect model.stockroom.all(sheet => sheet.impressions == 0)

  // The pull timer runs exactly while a pull on the pile in the feeder could be recorded.
  can_pull = model.allows(:pull(model.counter + model.in_feeder(), good_sample()), now)
  expect (job.pull_due_at() is not none) == can_pull

  for index, pile in job.piles {
    skid = model.skids[index]
    expect pile.good() == skid.count(:good) + skid.count(:fresh)
    expect pile.unchecked == skid.count(:fresh)
    expect pile.held == skid.count(:held)
    expect pile.spoiled == skid.count(:spoiled)
    expect pile.issued == skid.sheets.size and pile.came_from == skid.came_from
    expect pile.dry_at == skid.dry_at and pile.is_ready(now) == skid.is_ready(now)

    // No sheet has missed one of its pile's passes, or had one twice.
    if model.feeder != index {
      expect skid.survivors().all(sheet => sheet.impressions == pile.passes_done)
    }
  }
}

// Its counter is near the last pull's or near the end of the pile, on either side.
fn random_stop(model: Model, pile: Size, edit rng: random.Rng) -> Operation {
  rest = model.skids.size + if rng.below(12) == 0 { 1 } else { 0 }
  lowest = model.counter + if rng.below(4) == 0 { model.in_feeder() - 6 } else { -2 }
  reason = if rng.below(12) == 0 { "" } else { "Rush job" }
  :stop(pile, rest, max(0, lowest + rng.below(8)), rng.below(3), reason)
}

// The last two aren't for a pass in black.
const plates: List<Operation> = [
  :old_hang_plates,
  :hang_plates_in(Places { first: :black }),
  :hang_plates_in(Places { second: :black }),
  :hang_plates_in(Places { first: :green }),
  :hang_plates_in(Places { first: :black, second: :black }),
]

// Most of these are refused at any one time. The readings fall on both sides of the tolerances.
pub fn attempts(model: Model, edit rng: random.Rng) -> List<Operation> {
  (pile, count) = (rng.below(model.skids.size + 1), rng.below(15))
  register = Millimeters.units(rng.below(12))
  inks: List<InkReading> = [InkReading { ink: :black, density: Density.units(162 + rng.below(17)) }]
  sample = Sample { register, inks, defect: if rng.below(8) == 0 { :slur } else { none } }
  counter = model.feeder.map(_ => max(0, model.counter + count - 1))
  var choices: List<Operation> = [
    :begin(rng.below(3)),
    plates[count % plates.size],
    :load(pile),
    :check_register(register, count % 2),
    :read_inks(inks, 1),
    :pull(counter, sample),
    :pull(if rng.below(8) > 0 { counter } else if counter is none { count } else { none }, sample),
    :run_out(pile, count % 3),
    :rub(pile, rng.below(3) > 0),
    :sort(pile, count, 1),
    :sort(pile, model.skids.get(pile).map(skid => skid.count(:held)) else 0, 0),
    :finish,
  ]

  // If these were as common as the rest, few runs would last long enough to print.
  if rng.below(12) == 0 { choices.push(:wash_up(false, false)) }
  if rng.below(if model.step == :printing { 4 } else { 30 }) == 0 {
    choices.push(:hold(pile, rng.below(45), if count == 0 { "" } else { "Slur" }))
  }

  if model.skids.size < most_piles + most_rests and rng.below(3) == 0 {
    choices.push(
      random_stop(model, if count < 3 { pile } else { model.feeder else pile }, edit rng)
    )
  }

  // Sheets are often sorted while the next pull can still hold them again.
  if model.feeder is some(fed) and model.recent(fed, :held) > 0 { choices.push(:sort(fed, 1, 0)) }

  // The rest of a stopped pile often goes straight back in, or else back to stock.
  if model.step == :printing and model.feeder is none {
    choices.push(:load(model.skids.size - 1))
    if model.skids[model.skids.size - 1].came_from is not none {
      choices.push(:return_to_stock(model.skids.size - 1, count))
    }
  }

  if model.count(:fresh) > 0 or rng.below(if model.step == :printing { 3 } else { 30 }) == 0 {
    choices.push(:write_off(pile, count, "Torn"))
    choices.push(:feeder_write_off(pile, count, rng.below(2) == 0, "Torn"))
  }

  // A white pile seldom has held or spoiled sheets, so a return is tried more often when it does.
  is_mixed = model.skids.get(pile) is some(skid)
    and skid.passes == 0
    and skid.count(:good) < skid.sheets.size
  if rng.below(if is_mixed { 3 } else { 20 }) == 0 {
    whole = model.skids.get(pile).map(skid => skid.count(:good)) else 0
    choices.push(:return_to_stock(pile, if count < 4 { whole + count % 2 } else { count - 4 }))
  }

  if model.skids.size < 2 or (model.skids.size < most_piles and rng.below(30) == 0) {
    choices.push(:issue(model.skids.size + count / 14, 30 + count))
  }

  if rng.below(10) == 0 {
    choices.push(:change_order(1 + rng.below(60), "Ann"))
    choices.push(if rng.below(2) == 0 { :note("Tea") } else { :move_clock(600) })
    choices.push(:adjust(Tolerances {
      register: Millimeters.units(6 + rng.below(8)),
      density: Density.units(4 + rng.below(6)),
      drying: 5 + 5 * rng.below(20),
      drying_after_smear: 5 + 5 * rng.below(8),
    }))
  }

  if rng.below(500) == 0 { choices.push(:cancel) }
  choices
}

type Rarity =
  | feeder_written_off
  | printed_written_off
  | fresh_written_off
  | make_up_printed
  | judged_by_new_tolerances
  | held_across_piles
  | sorted_held_again
  | sorted_old_and_new
  | sorted_held_by_hand
  | rest_stopped
  | stopped_on_second_pass
  | stopped_with_sorted_sheets
  | rest_returned
  | returned_beside_held
  | returned_after_make_ready
  | all_returned
  | finished

fn Model.recent(self, pile: Size, state: State) -> Int {
  @skids[pile].sheets.count(sheet => sheet.state == state and sheet.serial > @settled)
}

fn rarity_of(model: Model, operation: Operation) -> Rarity? {
  is_fault = model.finds_fault(operation)
  match operation {
    :feeder_write_off(pile, _, true, _) if model.feeder == pile => :printed_written_off
    :feeder_write_off(pile, _, _, _) if model.feeder == pile and model.counter > 0 =>
      :feeder_written_off
    :write_off(pile, sheets, _) if sheets > model.skids[pile].count(:good) => :fresh_written_off
    :run_out(_, _) if model.pass == 0 and model.skids.any(it => it.passes == 2) => :make_up_printed
    :pull(some(_), _) if is_fault and model.count(:fresh) > 0 => :held_across_piles
    :pull(_, _) if is_fault != Model().finds_fault(operation) => :judged_by_new_tolerances
    :pull(_, _) if is_fault and model.recent(0, :good) > 0 => :sorted_held_again
    :sort(pile, _, _) if 0 < model.recent(pile, :held) < model.skids[pile].count(:held) =>
      :sorted_old_and_new
    :hold(pile, sheets, _) if sheets > model.skids[pile].count(:good) - model.recent(pile, :good) =>
      :sorted_held_by_hand
    :stop(pile, _, _, _, _) if model.recent(pile, :good) > 0 => :stopped_with_sorted_sheets
    :stop(pile, _, _, _, _) if model.skids[pile].came_from is not none => :rest_stopped
    :stop(_, _, _, _, _) if model.pass == 1 => :stopped_on_second_pass
    :return_to_stock(pile, sheets) => {
      skid = model.skids[pile]
      if sheets == skid.sheets.size { return :all_returned }
      if skid.sheets.any(sheet => sheet.impressions > 0) { return :returned_after_make_ready }
      if skid.count(:held) > 0 { return :returned_beside_held }
      if skid.came_from is none { none } else { :rest_returned }
    }
    :finish => :finished
    else => none
  }
}

// Returns the rarer things that happened along the way.
fn compare_with_model(seed: u64) -> Set<Rarity> {
  var rng = random.new(seed), now = Clock.now(), model = Model(), job = Job(small_leaflet())
  var seen = Set<Rarity>()
  for _ in 0..1000 {
    now += 5m * rng.below(2)
    var allowed = List<Operation>()
    for operation in attempts(model, edit rng) {
      if model.allows(operation, now) {
        allowed.push(operation)
      } else {
        expect job.apply(operation, now) fails _
      }
    }

    chosen = allowed.get(rng.below(allowed.size + 1)) else continue
    if rarity_of(model, chosen) is some(rarity) { seen.add(rarity) }
    job.apply(chosen, now)
    model.follow(chosen, now, current_edition)
    expect_alike(job, model, now)
  }

  seen
}

test "refusals, counts and readiness match a model that follows each sheet" (seed: u64) {
  _ = compare_with_model(seed)
}

test "the random work reaches the rarer cases" {
  runs = List.filled_by(40, seed => compare_with_model(u64(seed)))
  expect Rarity.all.filter(rarity => not runs.any(seen => seen.has(rarity))) == []
}
