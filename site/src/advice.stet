// Why a correction was refused, and what to do instead.
import ./rules/journal { Conflict, Journal }
import ./rules/pile { pile_name }
import ./rules/shop { Shop }

pub fn explain(journal: Journal, shop: Shop, conflict: Conflict, corrected: Size) -> Text {
  if conflict.entry == corrected { return conflict.refusal.message }
  job = journal.entries[conflict.entry].job
  place = if job == journal.entries[corrected].job {
    ""
  } else {
    " of {journal.tickets[job].title}"
  }

  is_late_fault = journal.entries[corrected].original is :pull(_, _)
    and journal.entries[conflict.entry].standing() is some(:begin(_) | :load(_))
    and conflict.refusal is :no_pile_ready | :not_sorted
  advice = if is_late_fault and not shop.jobs[job].is_open() {
    "The job is closed, so add a note instead."
  } else if is_late_fault {
    hold = "If the pile has gone through again, use Hold sheets on it instead."
    if shop.jobs[job].feeder() is some(fed) and relied_on(journal, conflict.entry, fed) {
      "{hold} Pile {pile_name(fed)} is in the feeder, so stop the pile or run it out first."
    } else {
      hold
    }
  } else {
    "Correct that entry first, or add a note."
  }

  "Then entry {journal.number_of(conflict.entry)}{place} couldn't have happened. "
    + "{conflict.refusal.message} {advice}"
}

// Whether the entry loaded this pile, or began a pass that it was ready for.
fn relied_on(journal: Journal, position: Size, index: Size) -> Bool {
  entry = journal.entries[position]
  match entry.standing() {
    some(:load(loaded)) => loaded == index
    some(:begin(pass)) => {
      shop = journal.shop_before(position) catch _ {
        panic("only a journal that replays is ever kept")
      }

      shop.jobs[entry.job].piles.get(index) is some(pile)
        and pile.awaits(pass)
        and pile.is_ready(entry.at)
    }
    else => false
  }
}
