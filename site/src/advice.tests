// Random work is done on a job, and its good pulls are corrected to failures. Wherever a refusal
// points to Hold sheets, an operator has to be able to follow it, and to miss no pile.
import random
import ./rules/edition { current_edition }
import ./rules/examples { bad_sample, good_sample }
import ./rules/job { Job }
import ./rules/journal { Correction }
import ./rules/operation { Operation }
import ./rules/sheet_model { Model, attempts, small_leaflet }

// A good pull, and the piles that a fault in it would put in doubt.
type Doubt { entry: Size, failed: Operation, pass: Size, piles: Set<Size> }

type Sight = several_piles | later_rest | white_rest | printing | make_ready

fn advice_for(journal: Journal, doubt: Doubt) -> Text {
  var tried = copy journal
  correction = Correction { at: Clock.now(), reason: "Slur", operation: doubt.failed }
  amendment = Amendment { entry: doubt.entry, correction }
  tried.correct(amendment) catch conflict {
    return explain(journal, journal.shop(), amendment, conflict)
  }

  ""
}

// Does just what the advice says.
fn follow(advice: Str, take job: Job, doubt: Doubt, now: Moment) {
  words = advice.replace(",", "").replace(".", "").split(' ').list()
  for pile in 0..job.piles.size { expect words.has(pile_name(pile)) == doubt.piles.has(pile) }

  is_fed = job.feeder() is some(pile) and doubt.piles.has(pile)
  (says_run_out, says_wash_up) = (advice.contains("run it out"), advice.contains("Wash up early"))
  expect (says_run_out or says_wash_up) == is_fed
  if job.feeder() is some(pile) and says_run_out { job.apply(:run_out(pile, 0), now) }
  if says_wash_up { job.apply(:wash_up(false, false), now) }

  // Hold sheets asks for this pull itself.
  if job.unchecked() > 0 {
    job.apply(:pull(job.feeder().map(pile => job.piles[pile].counter), good_sample()), now)
  }

  for pile in doubt.piles {
    if job.piles[pile].good() > 0 { job.apply(:hold(pile, job.piles[pile].good(), "Slur"), now) }
  }
}

fn doubt_in(job: Job, operation: Operation, entry: Size, now: Moment) -> Doubt? {
  :pull(counter, sample) = operation else return none
  if not job.tolerances.accepts(sample) { return none }
  failed = Operation.pull(counter, bad_sample())
  after = job.after(failed, now, current_edition)
  var piles = Set<Size>()
  for index, pile in job.piles {
    if after.piles[index].held > pile.held { piles.add(index) }
  }

  Doubt { entry, failed, pass: (try job.run).pass, piles }
}

fn sights(advice: Str, job: Job, doubt: Doubt) -> List<(Sight, Bool)> {
  var rests = List<Bool>()
  for index, pile in job.piles {
    if pile.came_from is some(source) and doubt.piles.has(source) {
      rests.push(doubt.piles.has(index))
    }
  }

  [
    (:several_piles, doubt.piles.size > 2),
    (:later_rest, rests.has(true)),
    (:white_rest, rests.has(false)),
    (:printing, advice.contains("run it out")),
    (:make_ready, advice.contains("Wash up early")),
  ]
}

fn check_advice(seed: u64) -> Set<Sight> {
  var rng = random.new(seed), now = Clock.now(), model = Model(), job = Job(small_leaflet())
  var journal = Journal(), doubts = List<Doubt>(), seen = Set<Sight>()
  id = journal.add_job(small_leaflet())
  for _ in 0..500 {
    now += 5m * rng.below(3)
    allowed = attempts(model, edit rng).filter(it => model.allows(it, now))
    operation = allowed.get(rng.below(allowed.size + 1)) else continue
    if doubt_in(job, operation, journal.entries.size, now) is some(doubt) { doubts.push(doubt) }
    journal.record(id, [operation], now)
    job.apply(operation, now)
    model.follow(operation, now, current_edition)

    // A rest that has had a pull's pass has some of its pile's sheets from that pass.
    if operation is :stop(pile, rest, _, _, _) {
      for edit doubt in doubts {
        has_had_pass = job.piles[rest].passes_done > doubt.pass
        if has_had_pass and doubt.piles.has(pile) { doubt.piles.add(rest) }
      }
    }

    doubt = doubts.get(rng.below(doubts.size + 1)) else continue
    advice = advice_for(journal, doubt)
    if not advice.contains("Hold sheets") { continue }
    follow(advice, job, doubt, now)
    for (sight, is_seen) in sights(advice, job, doubt) {
      if is_seen { seen.add(sight) }
    }
  }

  seen
}

test "the advice for a late fault names just the doubtful piles, and can be followed" (seed: u64) {
  _ = check_advice(seed)
}

test "the random work reaches each kind of advice" {
  runs = List.filled_by(30, seed => check_advice(u64(seed)))
  expect Sight.all.filter(sight => not runs.any(seen => seen.has(sight))) == []
}
