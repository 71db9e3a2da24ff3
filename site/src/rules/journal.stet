// The journal is all that's saved. It only ever grows, and the shop's state is worked out by
// replaying it, so a correction reaches every count and timer that followed from its entry.
import json { Json }
import ./counter_pair { counter_partner, for_both_counters, is_recounted }
import ./edition { Edition, current_edition }
import ./job { Job }
import ./operation { Operation }
import ./refusal { Refusal }
import ./shop { Shop }
import ./ticket { Ticket }

// A correction with no operation strikes its entry out.
pub data Correction { at: Moment, reason: Text, operation: Operation? }

pub data Entry {
  job: Size,
  at: Moment,
  original: Operation,
  corrections: List<Correction> = [],
  // The first edition's entries were saved without this.
  edition: Edition = :first,
}

// With `both_counters`, the entry's partner is given the same counter (counter_pair.stet).
pub type Scope = one_entry | both_counters

// A correction that the operator has asked for, on its way to the entry at this position.
pub data Amendment { entry: Size, correction: Correction, scope: Scope = :one_entry }

// The entry at this position couldn't have happened. If an amendment would have made it so, `tried`
// has the correction that each entry was to get, by position.
pub data Conflict { entry: Size, refusal: Refusal, tried: Map<Size, Correction> = Map() }

pub type Journal { pub readonly tickets: List<Ticket> = [], pub readonly entries: List<Entry> = [] }
  claim every method { keeps_history(old self, self) }

// Nothing that was written is changed or lost, and nor is the ticket that it was written under.
spec fn keeps_history(before: Journal, after: Journal) -> Bool {
  before.entries.size <= after.entries.size and every position, was in before.entries {
    entry = after.entries[position]
    (entry.job, entry.at, entry.original) == (was.job, was.at, was.original)
      and entry.edition == was.edition
      and entry.corrections.starts_with(was.corrections)
      and if before.tickets.get(was.job) is some(ticket) { after.tickets.get(was.job) == ticket }
  }
}

pub Correction is Json

// If old entries gained a field when they were saved again, a full record might no longer fit.
pub Entry is Json { omits_defaults = true }
pub Journal is Json

// What the entry says now, which is none if it's been struck out.
pub fn Entry.standing(self) -> Operation? {
  if @corrections.last() is some(latest) { latest.operation } else { @original }
}

// What the entry says now, or last said before it was struck out.
pub fn Entry.last_said(self) -> Operation {
  @corrections.filter_map(correction => correction.operation).last() else @original
}

pub fn Journal.new() -> Journal { Journal {} }

pub fn Journal.shop(self) -> Shop {
  claim if succeeds {
    replayed(@tickets, @entries) == result
  } else {
    replayed(@tickets, @entries) is none
  }

  replay(@tickets, @entries)
}

// The latest version of each entry takes effect, at the entry's own place and time. This is none
// if any of them breaks a rule.
pub spec fn replayed(tickets: [Ticket], entries: [Entry]) -> Shop? {
  last = entries.last() else return Shop(tickets)
  shop = try replayed(tickets, entries[..entries.size - 1])
  latest = if last.corrections.last() is some(it) { it.operation } else { some(last.original) }
  if latest is some(operation) {
    shop.after(last.job, operation, last.at, last.edition)
  } else {
    shop
  }
}

fn replay(tickets: [Ticket], entries: [Entry]) -> Shop {
  claim if succeeds {
    replayed(tickets, entries) == result
  } else {
    replayed(tickets, entries) is none
  }

  var shop = Shop(tickets)
  for position, entry in entries {
    invariant replayed(tickets, entries[..position]) == shop

    operation = entry.standing() else continue
    shop.apply(entry.job, operation, entry.at, entry.edition) catch refusal {
      fail Conflict { entry: position, refusal }
    }
  }

  shop
}

// Takes one job through a version of its entry, for a caller that follows the job step by step. It
// has to know that the version obeys the rules there, as those that stand in a journal do.
pub fn Entry.replay_on(self, edit job: Job, version: Operation) {
  job.apply(version, @at, @edition) catch _ { panic("an entry that was accepted breaks a rule") }
}

// Returns the new job's index.
pub fn Journal.add_job(edit self, ticket: Ticket) -> Size {
  claim @entries == old @entries
  claim @tickets == old @tickets + [ticket] and result == old @tickets.size

  @tickets.push(ticket)
  @tickets.size - 1
}

pub fn Journal.has_entries(self, job: Size) -> Bool { @entries.any(entry => entry.job == job) }

// Once a job has entries, another ticket would change what they mean.
pub fn Journal.rewrite_ticket(edit self, job: Size, ticket: Ticket) {
  claim @entries == old @entries
  claim @tickets.size == old @tickets.size and every index, before in old @tickets {
    @tickets[index] == if succeeds and index == job { ticket } else { before }
  }

  if job >= @tickets.size { fail Refusal.no_such_job }
  if @has_entries(job) { fail Refusal.ticket_in_use }
  @tickets[job] = ticket
}

// Records all of the operations, or none of them.
pub fn Journal.record(edit self, job: Size, operations: [Operation], now: Moment) {
  claim if fails { identical(self, old self) }
  claim every position, before in old @entries { @entries[position] == before }

  // They're recorded exactly when the journal would still replay, in order and with nothing else.
  spec added =
    operations.map(original => Entry { job, at: now, original, edition: current_edition })
  claim succeeds == (replayed(old @tickets, old @entries + added) is not none)
  claim if succeeds {
    @entries == old @entries + added and @tickets == old @tickets
  }

  entries = @entries
    + operations.map(original => Entry { job, at: now, original, edition: current_edition })
  _ = replay(@tickets, entries)
  @entries = entries
}

// Puts a move of the clock on the record of each open job whose drying it shortens. `now` is the
// time that it moves from.
pub fn Journal.record_clock_move(edit self, seconds: Size, now: Moment) {
  // Each such job gets one entry, and the shop is otherwise as it was.
  claim if replayed(old @tickets, old @entries) is some(shop) {
    succeeds
      and replayed(@tickets, @entries) == shop
      and @entries == old @entries + shop.jobs_drying(now).map(job => clock_move(job, seconds, now))
  }

  for job in @shop().jobs_drying(now) { @entries.push(clock_move(job, seconds, now)) }
}

fn clock_move(job: Size, seconds: Size, at: Moment) -> Entry {
  Entry { job, at, original: :move_clock(seconds), edition: current_edition }
}

// An amendment is refused if its entry, or any later one, would then break a rule.
pub fn Journal.correct(edit self, amendment: Amendment) {
  spec entry = amendment.entry
  spec correction = amendment.correction
  spec partner = if amendment.scope == :both_counters {
    counter_partner(old @entries, entry)
  } else {
    none
  }

  claim if fails { identical(self, old self) }

  // No correction adds, changes or removes the tolerances that a reading was judged by, or a move
  // of the clock. Any other is accepted if it gives a reason, changes something and breaks no rule.
  claim if amendment.scope == :one_entry {
    succeeds
      == ((old @entries).get(entry) is some(before)
        and before.original is not :adjust(_) | :move_clock(_)
        and correction.operation is not some(:adjust(_) | :move_clock(_))
        and not correction.reason.is_blank()
        and correction.operation != before.standing()
        and replayed(old @tickets, with_correction(old @entries, entry, correction)) is not none)
  }

  // Both counters are accepted exactly when there's a reason and a new figure, and no rule breaks.
  claim if partner is some(other)
      and (old @entries)[other].standing() is some(was)
      and correction.operation is some(operation)
      and operation.counter() is some(counter) {
    matching = Correction { ..correction, operation: was.with_counter(counter) }
    corrected = with_correction(with_correction(old @entries, entry, correction), other, matching)
    succeeds
      == (not correction.reason.is_blank()
        and was.counter() != counter
        and replayed(old @tickets, corrected) is not none)
  } else {
    amendment.scope == :one_entry or fails
  }

  // What's kept always replays, so a correction can't make any entry break a rule.
  claim if succeeds {
    @tickets == old @tickets and replayed(@tickets, @entries) is not none
  }

  // The entry gains the correction, and any partner gains one with the same time and reason.
  // Nothing that was written is changed or lost.
  claim if succeeds {
    @entries.size == old @entries.size and every position, before in old @entries {
      after = @entries[position]
      (after.job, after.at, after.original) == (before.job, before.at, before.original)
        and if position == entry {
          after.corrections == before.corrections + [correction]
        } else if partner == position {
          after.corrections.size == before.corrections.size + 1
            and after.corrections.last() is some(added)
            and (added.at, added.reason) == (correction.at, correction.reason)
            and is_recounted(before.standing(), added.operation, correction.operation)
        } else {
          after == before
        }
    }
  }

  corrections = match amendment.scope {
    :one_entry => for_one_entry(@entries, amendment)
    :both_counters => for_both_counters(@entries, amendment)
  } catch refusal {
    fail Conflict { entry: amendment.entry, refusal }
  }

  // Each of two counters may be impossible without the other, so the replay waits for both.
  var entries = copy @entries
  for position, added in corrections {
    // Each entry that the loop has reached has gained its correction, and no other has changed.
    invariant entries.size == @entries.size and every index, before in @entries {
      if corrections.get(index) is some(gained) and not _rest.has(index) {
        entries[index] == Entry { ..before, corrections: before.corrections + [gained] }
      } else {
        entries[index] == before
      }
    }

    entries = with_correction(entries, position, added)
  }

  _ = replay(@tickets, entries) catch conflict { fail Conflict { ..conflict, tried: corrections } }
  @entries = entries
}

fn with_correction(take entries: List<Entry>, entry: Size, correction: Correction) -> List<Entry> {
  entries[entry].corrections.push(correction)
  entries
}

// The correction that an amendment makes, by its entry's position.
fn for_one_entry(entries: [Entry], amendment: Amendment) -> Map<Size, Correction> {
  correction = amendment.correction
  entry = entries.get(amendment.entry) else fail Refusal.not_correctable
  if not entry.original.can_be_corrected() { fail Refusal.not_correctable }
  if correction.operation is some(operation) and not operation.can_be_corrected() {
    fail Refusal.not_correctable
  }

  if correction.reason.is_blank() { fail Refusal.no_reason }
  if correction.operation == entry.standing() { fail Refusal.nothing_changed }
  var corrections = Map<Size, Correction>()
  corrections[amendment.entry] = correction
  corrections
}

// Each job's entries are numbered from 1.
pub fn Journal.number_of(self, entry: Size) -> Int {
  @entries[..entry + 1].count(other => other.job == @entries[entry].job)
}
