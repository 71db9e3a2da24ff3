// Why a correction was refused, and what to do instead.
import ./rules/counter_pair { counter_partner }
import ./rules/job { Job }
import ./rules/journal { Change, Conflict, Correction, Journal }
import ./rules/late_fault { doubtful_piles }
import ./rules/pile { pile_name }
import ./rules/shop { Shop }

pub const both_label = "Correct both counters"

// `is_both` is whether the entry's partner was to get the same counter.
pub data Attempt { entry: Size, correction: Correction, is_both: Bool = false }

// `shop` is the journal's.
pub fn explain(journal: Journal, shop: Shop, attempt: Attempt, conflict: Conflict) -> Text {
  if conflict.refusal == :changed_elsewhere { return conflict.refusal.message }
  problem = if conflict.entry == attempt.entry {
    Text(conflict.refusal.message)
  } else {
    job = journal.entries[conflict.entry].job
    is_own = job == journal.entries[attempt.entry].job
    place = if is_own { "" } else { " of {journal.tickets[job].title}" }
    "Then entry {journal.number_of(conflict.entry)}{place} couldn't have happened. "
      + conflict.refusal.message
  }

  if not attempt.is_both and accepts_both(journal, attempt) {
    return "{problem} The two counters can be corrected together: tick {both_label}."
  }

  var changes: List<Change> = [
    Change { entry: attempt.entry, operation: attempt.correction.operation },
  ]
  if attempt.is_both and journal.matching_change(changes[0]) is some(other) { changes.push(other) }
  if changes.any(change => change.entry == conflict.entry) { return problem }
  "{problem} {way_around(journal, shop, changes, conflict)}"
}

fn accepts_both(journal: Journal, attempt: Attempt) -> Bool {
  if counter_partner(journal.entries, attempt.entry) is none { return false }
  var tried = copy journal
  tried.correct_both(attempt.entry, attempt.correction) catch _ { return false }
  true
}

// What to do about a later entry that the changes would make impossible.
fn way_around(journal: Journal, shop: Shop, changes: [Change], conflict: Conflict) -> Text {
  later = journal.entries[conflict.entry]
  pull = changes.find_where(change => journal.entries[change.entry].original is :pull(_, _))
  piles = if pull is some(at)
      and later.standing() is some(:begin(_) | :load(_))
      and conflict.refusal is :no_pile_ready | :not_sorted {
    doubtful_piles(journal, changes[at].entry, changes, conflict.entry)
  } else {
    []
  }

  if piles.is_empty() { return "Correct that entry first, or add a note." }
  if not shop.jobs[later.job].is_open() { return "The job is closed, so add a note instead." }
  how_to_hold(shop.jobs[later.job], piles)
}

fn how_to_hold(job: Job, piles: [Size]) -> Text {
  hold = "For a fault that's found late, use Hold sheets on {pile_list(piles)} instead."
  run = job.run else return hold
  fed = piles.first_where(pile => run.feeder == pile) else return hold
  if run.stage == :printing {
    "{hold} Pile {pile_name(fed)} is printing, so stop it or run it out first. "
      + "If you stop it, hold sheets in its rest too."
  } else {
    "{hold} Pile {pile_name(fed)} is in make-ready, so use Wash up early first."
  }
}

fn pile_list(piles: [Size]) -> Text {
  (names, last) = (piles.map(pile_name), piles.size - 1)
  if last == 0 { "pile {names[0]}" } else { "piles {names[..last].join(", ")} and {names[last]}" }
}

expect pile_list([1]) == "pile B" and pile_list([0, 2, 3]) == "piles A, C and D"
