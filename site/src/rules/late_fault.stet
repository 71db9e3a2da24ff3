// A pull can't be corrected to hold sheets that have since gone through again. The operator holds
// them by hand instead, so he needs to know which piles they may be in by now.
import ./job { Job }
import ./journal { Conflict, Correction, Journal }

// The piles in which the corrected pull would have held sheets, and those split from them on later
// passes, in order. `conflict` is what its correction was refused for.
pub fn doubtful_piles(journal: Journal, pull: Size, conflict: Conflict) -> List<Size> {
  (id, refused) = (journal.entries[pull].job, conflict.entry)
  before = job_before(journal, id, pull)
  pulled_on = before.run?.pass else panic("a pull is taken on the press")
  var piles = more_held(before, job_before(journal, id, pull + 1, conflict.tried))

  // A good pull that's struck out, or has its counter lowered, leaves more for a later one to hold.
  if piles.is_empty() {
    piles =
      more_held(job_before(journal, id, refused), job_before(journal, id, refused, conflict.tried))
  }

  var pass = pulled_on
  for entry in journal.entries[pull..] {
    if entry.job != id { continue }
    match entry.standing() {
      some(:begin(next)) => pass = next
      some(:stop(pile, rest, _, _, _)) if pass > pulled_on and piles.has(pile) => piles.push(rest)
      else => {}
    }
  }

  piles
}

fn more_held(before: Job, after: Job) -> List<Size> {
  var piles = List<Size>()
  for index, pile in before.piles {
    if after.piles[index].held > pile.held { piles.push(index) }
  }

  piles
}

// The job as it would have stood just before the entry at `end`, with any corrections that were
// tried.
fn job_before(journal: Journal, id: Size, end: Size, tried: Map<Size, Correction> = Map()) -> Job {
  var job = Job(journal.tickets[id])
  for position, entry in journal.entries[..end] {
    if entry.job != id { continue }
    version = if tried.get(position) is some(it) { it.operation } else { entry.standing() }
    if version is some(operation) { entry.replay_on(edit job, operation) }
  }

  job
}
