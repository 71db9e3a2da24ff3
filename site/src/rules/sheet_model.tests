// Checks a job against a slow model that follows every sheet by itself.
import random
import ./examples { bad_sample, good_sample, with_piles }
import ./job { Job }
import ./operation { Operation }
import ./readings { on_target }

const pile_size = 40

// A sheet is fresh from its impression until the next pull.
type State = good | fresh | held | spoiled
type Sheet { pile: Int, impressions: Int = 0, state: State = :good }

type Model {
  sheets: List<Sheet> = List.filled_by(3 * pile_size, index => Sheet { pile: index % 3 }),
  dry_at: List<Moment?> = [none, none, none],
  is_rubbed: List<Bool> = [false, false, false],
  pass: Int = 0,
  feeder: Int = 0,
  counter: Int = 0,
}

// The first sheet that's still in the feeder.
fn Model.next_to_feed(self) -> Size? {
  @sheets.find(Sheet { pile: @feeder, impressions: @pass, state: :good })
}

fn Model.feed(edit self, count: Int, state: State) {
  for _ in 0..count {
    at = @next_to_feed() else panic("the job fed a sheet that isn't there")
    @sheets[at] = Sheet { pile: @feeder, impressions: @pass + 1, state }
  }
}

fn Model.sort(edit self, pile: Int, count: Int, state: State) {
  for _ in 0..count {
    at = @sheets.find_where(sheet => sheet.pile == pile and sheet.state == :held)
    @sheets[at else panic("the job sorted a sheet that isn't held")].state = state
  }
}

fn Model.follow(edit self, operation: Operation, now: Moment) {
  match operation {
    :begin(pass) => @pass = pass
    :load(pile) => (@feeder, @counter) = (pile, 0)
    :check_register(_, used) | :read_inks(_, used) => @feed(used, :spoiled)
    :pull(counter, sample) => {
      if counter is some(count) { @feed(count - replace(edit @counter, count), :fresh) }
      for edit sheet in @sheets {
        if sheet.state == :fresh {
          sheet.state = if sample.defect is none { :good } else { :held }
        }
      }
    }
    :run_out(pile, jammed) => {
      @feed(jammed, :spoiled)
      while @next_to_feed() is not none { @feed(1, :fresh) }
      @dry_at[pile] = now + 90m
      @is_rubbed[pile] = false
    }
    :rub(pile, true) => @is_rubbed[pile] = true
    :rub(pile, false) => @dry_at[pile] = now + 30m
    :sort(pile, saved, spoiled) => {
      @sort(pile, saved, :good)
      @sort(pile, spoiled, :spoiled)
    }
    else => {}
  }
}

fn Model.count(self, pile: Int, state: State) -> Int {
  @sheets.count(sheet => sheet.pile == pile and sheet.state == state)
}

fn Model.is_ready(self, pile: Int, now: Moment) -> Bool {
  if @count(pile, :held) > 0 { return false }
  end = @dry_at[pile] else return true
  end <= now and @is_rubbed[pile]
}

// Most of these are refused at any one time.
fn attempts(job: Job, pile: Size, count: u8, is_good: Bool) -> List<Operation> {
  sample = if is_good { good_sample() } else { bad_sample() }
  pull: Operation = match job.feeder() {
    some(fed) => :pull(job.piles[fed].counter + count, sample)
    none => :pull(none, sample)
  }

  [
    :begin(pile),
    :hang_plates,
    :load(pile),
    :check_register(0, count % 2),
    :read_inks(on_target([:black]), 1),
    copy pull,
    pull,
    :run_out(pile, count % 3),
    :wash_up(false, false),
    :rub(pile, is_good),
    :sort(pile, count, 1),
    :sort(pile, job.piles[pile].held, 0),
  ]
}

test "counts and readiness match a model that follows each sheet" (seed: u64) {
  var rng = random.new(seed), now = Clock.now(), model = Model {}
  var job = with_piles([pile_size, pile_size, pile_size])
  for _ in 0..1000 {
    now += 5m * rng.below(2)
    choices = attempts(job, rng.below(3), u8(rng.below(15)), rng.below(3) > 0)
    operation = choices[rng.below(choices.size)]

    // Otherwise few runs would last long enough to print.
    if operation is :wash_up(_, _) and rng.below(4) > 0 { continue }
    job.apply(operation, now) catch _ { continue }
    model.follow(operation, now)
    for index, pile in job.piles {
      expect pile.good() == model.count(index, :good) + model.count(index, :fresh)
      expect pile.held == model.count(index, :held)
      expect pile.spoiled == model.count(index, :spoiled)
      expect pile.is_ready(now) == model.is_ready(index, now)
    }
  }
}
