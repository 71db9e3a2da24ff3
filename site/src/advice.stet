// Why a correction was refused, and what to do instead.
import ./rules/counter_pair { counter_partner }
import ./rules/job { Job }
import ./rules/journal { Amendment, Conflict, Journal }
import ./rules/late_fault { doubtful_piles }
import ./rules/pile { pile_name }
import ./rules/shop { Shop }

pub const both_label = "Correct both counters"

// `shop` is the journal's.
pub fn explain(journal: Journal, shop: Shop, amendment: Amendment, conflict: Conflict) -> Text {
  if conflict.refusal == :changed_elsewhere { return conflict.refusal.message }
  problem = if conflict.entry == amendment.entry {
    Text(conflict.refusal.message)
  } else {
    job = journal.entries[conflict.entry].job
    is_own = job == journal.entries[amendment.entry].job
    place = if is_own { "" } else { " of {journal.tickets[job].title}" }
    "Then entry {journal.number_of(conflict.entry)}{place} couldn't have happened. "
      + conflict.refusal.message
  }

  if amendment.scope == :one_entry and accepts_both(journal, amendment) {
    return "{problem} The two counters can be corrected together: tick {both_label}."
  }

  if conflict.entry == amendment.entry or conflict.tried.has(conflict.entry) { return problem }
  "{problem} {way_around(journal, shop, conflict)}"
}

fn accepts_both(journal: Journal, amendment: Amendment) -> Bool {
  if counter_partner(journal.entries, amendment.entry) is none { return false }
  var trial = copy journal
  trial.correct(Amendment { ..amendment, scope: :both_counters }) catch _ { return false }
  true
}

// What to do about a later entry that an amendment would make impossible.
fn way_around(journal: Journal, shop: Shop, conflict: Conflict) -> Text {
  later = journal.entries[conflict.entry]
  pull = conflict.tried.keys().first_where(entry => journal.entries[entry].original is :pull(_, _))
  piles = if pull is some(corrected)
      and later.standing() is some(:begin(_) | :load(_))
      and conflict.refusal is :no_pile_ready | :not_sorted {
    doubtful_piles(journal, corrected, conflict)
  } else {
    []
  }

  if piles.is_empty() { return "Correct that entry first, or add a note." }
  if not shop.jobs[later.job].is_open() { return "The job is closed, so add a note instead." }
  how_to_hold(shop.jobs[later.job], piles)
}

fn how_to_hold(job: Job, piles: [Size]) -> Text {
  hold = "For a fault that's found late, use Hold sheets on {pile_list(piles)} instead."
  run = job.run else return hold
  fed = piles.first_where(pile => run.feeder == pile) else return hold
  if run.stage == :printing {
    "{hold} Pile {pile_name(fed)} is printing, so stop it or run it out first. "
      + "If you stop it, hold sheets in its rest too."
  } else {
    "{hold} Pile {pile_name(fed)} is in make-ready, so use Wash up early first."
  }
}

fn pile_list(piles: [Size]) -> Text {
  (names, last) = (piles.map(pile_name), piles.size - 1)
  if last == 0 { "pile {names[0]}" } else { "piles {names[..last].join(", ")} and {names[last]}" }
}

expect pile_list([1]) == "pile B" and pile_list([0, 2, 3]) == "piles A, C and D"
