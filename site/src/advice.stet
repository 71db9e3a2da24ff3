// Why a correction was refused, and what to do instead.
import ./rules/job { Job }
import ./rules/journal { Change, Conflict, Journal }
import ./rules/late_fault { doubtful_piles }
import ./rules/pile { pile_name }
import ./rules/shop { Shop }

// `shop` is the journal's.
pub fn explain(journal: Journal, shop: Shop, conflict: Conflict, change: Change) -> Text {
  if conflict.entry == change.entry { return conflict.refusal.message }
  job = journal.entries[conflict.entry].job
  place = if job == journal.entries[change.entry].job {
    ""
  } else {
    " of {journal.tickets[job].title}"
  }

  is_late_fault = journal.entries[change.entry].original is :pull(_, _)
    and journal.entries[conflict.entry].standing() is some(:begin(_) | :load(_))
    and conflict.refusal is :no_pile_ready | :not_sorted
  advice = if is_late_fault and not shop.jobs[job].is_open() {
    "The job is closed, so add a note instead."
  } else if is_late_fault {
    how_to_hold(shop.jobs[job], doubtful_piles(journal, change, conflict.entry))
  } else {
    "Correct that entry first, or add a note."
  }

  "Then entry {journal.number_of(conflict.entry)}{place} couldn't have happened. "
    + "{conflict.refusal.message} {advice}"
}

fn how_to_hold(job: Job, piles: [Size]) -> Text {
  hold = "For a fault that's found late, use Hold sheets on {pile_list(piles)} instead."
  run = job.run else return hold
  fed = piles.first_where(pile => run.feeder == pile) else return hold
  if run.stage == :printing {
    "{hold} Pile {pile_name(fed)} is printing, so stop it or run it out first. "
      + "If you stop it, hold sheets in its rest too."
  } else {
    "{hold} Pile {pile_name(fed)} is in make-ready, so use Wash up early first."
  }
}

fn pile_list(piles: [Size]) -> Text {
  (names, last) = (piles.map(pile_name), piles.size - 1)
  if last == 0 { "pile {names[0]}" } else { "piles {names[..last].join(", ")} and {names[last]}" }
}

expect pile_list([1]) == "pile B" and pile_list([0, 2, 3]) == "piles A, C and D"
