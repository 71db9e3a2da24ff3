// Two jobs share the press while their entries are corrected at random. The journal, the shop and
// the record have to agree with the sheet model, which starts again after each correction.
import json
import random
import ./rules/counter_pair { counter_partner }
import ./rules/edition { Edition, current_edition }
import ./rules/journal { Amendment, Conflict, Correction }
import ./rules/operation { Operation }
import ./rules/sheet_model { Model, attempts, expect_alike, small_leaflet }

// The first version is the original, and one that's none strikes the entry out.
type Written {
  job: Size,
  at: Moment,
  versions: List<Operation?>,
  edition: Edition = current_edition,
}

type Impossible { entry: Size }

fn Written.latest(self) -> Operation? { @versions[@versions.size - 1] }

fn is_allowed(
  models: [Model],
  job: Size,
  operation: Operation,
  now: Moment,
  edition: Edition,
) -> Bool {
  if operation is :begin(_) and models[1 - job].is_on_press() { return false }
  models[job].allows(operation, now, edition)
}

fn follow_all(book: [Written]) -> List<Model> {
  var models = List.filled(2, Model())
  for entry, written in book {
    operation = written.latest() else continue
    if not is_allowed(models, written.job, operation, written.at, written.edition) {
      fail Impossible { entry }
    }

    models[written.job].follow(operation, written.at, written.edition)
  }

  models
}

type Shift {
  journal: Journal,
  book: List<Written> = [],
  models: List<Model> = List.filled(2, Model()),
  // These count the corrections that changed how many sheets are held, or that a later entry
  // refused.
  holds_changed: Int = 0,
  contradicted: Int = 0,
  // These count the misread counters that were put right, and that couldn't be.
  counters_corrected: Int = 0,
  counters_refused: Int = 0,
}

fn Shift.work(edit self, edit rng: random.Rng, now: Moment) {
  job = rng.below(2)
  allowed = attempts(@models[job], edit rng)
    .filter(it => is_allowed(@models, job, it, now, current_edition))
  operation = allowed.get(rng.below(allowed.size + 1)) else return
  @journal.record(job, [operation], now)
  @book.push(Written { job, at: now, versions: [operation] })
  @models[job].follow(operation, now, current_edition)
}

// Makes the entries so far into ones that were saved before entries had an edition.
fn Shift.backdate(edit self) {
  text = json.encode(@journal).replace(",\"edition\":\"{current_edition.name}\"", "")
  @journal = json.decode<Journal>(text)
  for edit written in @book { written.edition = :first }
  @models = follow_all(@book)
}

// Strikes out a recent entry, restores it, or puts in its place something else that fitted there.
fn Shift.correct(edit self, edit rng: random.Rng, now: Moment) {
  entry = Size.of(@book.size - 1 - rng.below(12)) else return
  was = @book[entry]
  model = follow_all(@book[..entry])[was.job]
  var choices: List<Operation?> = [none, was.versions[0]]
  choices.append(
    attempts(model, edit rng)
      .filter(it => model.allows(it, was.at, was.edition))
      .map(it => some(it))
  )
  operation = choices[rng.below(choices.size)]
  correction = Correction { at: now, reason: "Misread", operation }

  if was.latest() is some(:adjust(_) | :move_clock(_))
      or operation is some(:adjust(_) | :move_clock(_))
      or operation == was.latest() {
    expect refused_at(edit @journal, entry, correction) == entry
    return
  }

  var book = copy @book
  book[entry].versions.push(operation)
  @models = follow_all(book) catch impossible {
    expect refused_at(edit @journal, entry, correction) == impossible.entry
    if impossible.entry > entry { @contradicted += 1 }
    return
  }

  held_before = @journal.shop().jobs[was.job].held()
  @journal.correct(Amendment { entry, correction })
  if @models[was.job].count(:held) != held_before { @holds_changed += 1 }
  @book = book
}

// Each stop that was made at its load's last pull, with that pull and their counter.
fn Shift.shared_counters(self) -> List<(Size, Size, Int)> {
  var found = List<(Size, Size, Int)>(), last_pulls: List<(Size, Int)?> = [none, none]
  for entry, written in @book {
    match (written.latest(), last_pulls[written.job]) {
      (some(:load(_)), _) => last_pulls[written.job] = none
      (some(:pull(some(counter), _)), _) => last_pulls[written.job] = (entry, Int(counter))
      (some(:stop(_, _, counter, _, _)), some((pull, pulled_at))) if counter == pulled_at =>
        found.push((pull, entry, pulled_at))
      else => {}
    }
  }

  found
}

fn Written.recounted(self, counter: Int) -> Operation {
  match @latest() {
    some(:pull(_, sample)) => :pull(counter, sample)
    some(:stop(pile, rest, _, jammed, reason)) => :stop(pile, rest, counter, jammed, reason)
    else => panic("only a pull or a stop has a counter")
  }
}

// A counter that was misread for both a pull and a stop can be put right, exactly when the record
// would then be possible.
fn Shift.correct_counters(edit self, edit rng: random.Rng, now: Moment) {
  shared = @shared_counters()
  for entry in 0..@book.size {
    pair = shared.first_where(it => it.0 == entry or it.1 == entry)
    expect counter_partner(@journal.entries, entry) == pair.map(it => it.0 + it.1 - entry)
  }

  (pull, stop, misread) = shared.last() else return
  counter = max(0, misread + (1 + rng.below(4)) * if rng.below(2) == 0 { 1 } else { -1 })
  var book = copy @book
  for entry in [pull, stop] { book[entry].versions.push(@book[entry].recounted(counter)) }
  line = if rng.below(2) == 0 { pull } else { stop }
  correction = Correction { at: now, reason: "Misread", operation: book[line].latest() }
  amendment = Amendment { entry: line, correction, scope: :both_counters }
  @models = follow_all(book) catch impossible {
    before = copy @journal
    expect @journal.correct(amendment) fails Conflict { entry: impossible.entry, .. }
    expect @journal == before
    @counters_refused += 1
    return
  }

  @journal.correct(amendment)
  expect @journal.entries.map(entry => entry.standing()) == book.map(written => written.latest())
  @book = book
  @counters_corrected += 1
}

fn refused_at(edit journal: Journal, entry: Size, correction: Correction) -> Size? {
  journal.correct(Amendment { entry, correction }) catch conflict { return conflict.entry }
  none
}

fn Shift.expect_record(self, job: Size) {
  lines = record_of(@journal, job)
  var model = Model(), next = 0
  for index, written in @book.filter(it => it.job == job) {
    held_before = model.count(:held)
    is_fault = written.latest() is some(judged) and model.finds_fault(judged)
    if written.latest() is some(operation) { model.follow(operation, written.at, written.edition) }
    for version, operation in written.versions {
      line = lines[next + version]
      expect line.number == if version == 0 { "{index + 1}" } else { "{index + 1}.{version}" }
      counts = [line.good, line.held, line.spoiled]
      if version == written.versions.size - 1 and operation is not none {
        expect counts
          == [model.count(:good) + model.count(:fresh), model.count(:held), model.count(:spoiled)]
        expect line.is_fault == is_fault
        expect line.newly_held == max(0, model.count(:held) - held_before)
      } else {
        expect counts == [none, none, none]
      }
    }

    next += written.versions.size
  }

  expect lines.size == next
}

fn checked_shift(seed: u64) -> Shift {
  var rng = random.new(seed), now = Clock.now(), shift = Shift { journal: Journal() }
  for _ in 0..2 { _ = shift.journal.add_job(small_leaflet()) }
  old_steps = rng.below(2) * rng.below(200)
  for step in 0..400 {
    now += 5m * rng.below(3)
    if rng.below(4) > 0 { shift.work(edit rng, now) } else { shift.correct(edit rng, now) }
    if step % 10 == 0 { shift.correct_counters(edit rng, now) }
    if step < old_steps { shift.backdate() }
    for job, model in shift.models { expect_alike(shift.journal.shop().jobs[job], model, now) }
  }

  for job in 0..2 { shift.expect_record(job) }
  expect json.try_decode<Journal>(json.encode(shift.journal)) == shift.journal
  shift
}

test "a corrected journal and its record match the sheet model" (seed: u64) {
  _ = checked_shift(seed)
}

test "some of the random corrections change what's held, and some are contradicted" {
  shifts = List.filled_by(10, seed => checked_shift(u64(seed)))
  expect shifts.any(it => it.holds_changed > 0) and shifts.any(it => it.contradicted > 0)
}

test "some misread counters are put right, and some can't be" {
  shifts = List.filled_by(40, seed => checked_shift(u64(seed)))
  expect shifts.any(it => it.counters_corrected > 0) and shifts.any(it => it.counters_refused > 0)
}
