// The page's state: the journal, which is saved in the browser, and the shop clock.
import json { Json }
import storage
import ./rules/counter_pair { counter_partner }
import ./rules/journal { Amendment, Conflict, Entry, Journal }
import ./rules/operation { Operation }
import ./rules/readings { Tolerances }
import ./rules/refusal { Refusal }
import ./rules/samples { sample_shift }
import ./rules/shop { Shop }
import ./rules/ticket { Ticket }
import ./safekeeping { erase_set_aside, move_to_safe_area, record_key, records_set_aside }

data Saved { journal: Journal, seconds_ahead: Int = 0 }
Saved is Json

var device_time = Clock.now()
var first_visit = Saved { journal: sample_shift(Clock.now()) }
var area = move_to_safe_area()
pub var has_set_aside = false

live store = storage.slot(record_key, @first_visit, from_text: read_saved, area: @area)
live other_tabs = storage.watch(record_key, on.outside_change: hear_other_tab())

pub live journal = @store.value.journal
pub live shop = shop_of(@journal)
pub live is_unreadable = @store.is_unreadable
pub live is_unsaved = @store.has_failed
pub live time_ahead = 1s * @store.value.seconds_ahead
pub live now = @device_time + @time_ahead

fn shop_of(kept: Journal) -> Shop {
  kept.shop() catch _ { panic("only a journal that replays is ever kept") }
}

// A journal that was edited by hand may break the rules, and then it counts as unreadable.
fn read_saved(text: Str) -> Saved? {
  saved = try json.try_decode<Saved>(text)
  _ = saved.journal.shop() catch _ { return none }
  saved
}

// Without this, each reload would set the sample shift's timers back.
task keep_first_visit {
  if @store.found is none and not @store.is_unreadable { @store.set(@first_visit) }
}

// An unreadable record is set aside by the save that replaces it.
task notice_set_aside {
  restart on @is_unreadable, @store.has_failed

  look_for_set_aside()
}

fn hear_other_tab() {
  // A slot keeps the area that it began with, so following a move takes a reload.
  if @area == :local and Storage.get(:unsent, record_key) is not none {
    Nav.reload()
  } else {
    look_for_set_aside()
  }
}

fn look_for_set_aside() { @has_set_aside = not records_set_aside(@area).is_empty() }

// The text of every record that the browser has and the page isn't showing.
pub fn unused_records() -> List<Text> {
  var texts = records_set_aside(@area)
  if @is_unreadable and Storage.get(@area, record_key) is some(text) { texts.push(text) }
  texts
}

pub fn discard_set_aside() {
  erase_set_aside(@area)
  look_for_set_aside()
}

task tick {
  loop {
    await sleep(1s)
    @device_time = Clock.now()
  }
}

// `now` may be a tick behind, or more in a tab that's been asleep.
pub fn read_clock() -> Moment {
  @device_time = Clock.now()
  @now
}

pub fn record(job: Size, operations: [Operation]) {
  at = read_clock()
  @store.change(saved => saved.journal.record(job, operations, at))
}

// Here and below, `seen` is what a form was filled from. Saving it after that has changed would
// undo another tab's work.
pub fn adjust(job: Size, seen: Tolerances, tolerances: Tolerances) {
  at = read_clock()
  @store.change(saved => {
    if shop_of(saved.journal).jobs.get(job)?.tolerances != seen { fail Refusal.changed_elsewhere }
    saved.journal.record(job, [:adjust(tolerances)], at) catch conflict { fail conflict.refusal }
  })
}

pub fn correct(amendment: Amendment, seen: Entry) {
  @store.change(saved => {
    has_lost_partner = amendment.scope == :both_counters
      and counter_partner(saved.journal.entries, amendment.entry) is none
    if saved.journal.entries.get(amendment.entry) != seen or has_lost_partner {
      fail Conflict { entry: amendment.entry, refusal: :changed_elsewhere }
    }

    saved.journal.correct(amendment)
  })
}

pub fn add_job(ticket: Ticket) -> Size { @store.change(saved => saved.journal.add_job(ticket)) }

pub fn rewrite_ticket(job: Size, seen: Ticket, ticket: Ticket) {
  @store.change(saved => {
    if saved.journal.tickets.get(job) != seen { fail Refusal.changed_elsewhere }
    saved.journal.rewrite_ticket(job, ticket)
  })
}

pub fn start_over(with_samples: Bool) {
  @device_time = Clock.now()
  @store.set(Saved { journal: if with_samples { sample_shift(@device_time) } else { Journal() } })
}

pub fn advance_clock(time: Duration) {
  seconds = time.round_up(1s).seconds()
  @device_time = Clock.now()
  pressed_at = @device_time
  @store.change(saved => {
    saved.journal.record_clock_move(seconds, pressed_at + 1s * saved.seconds_ahead) catch _ {
      panic("only a journal that replays is ever kept")
    }

    saved.seconds_ahead += seconds
  })
}

pub fn skip_to_next_timer() {
  from = read_clock()
  if @shop.next_timer(from) is some(end) { advance_clock(end - from) }
}
