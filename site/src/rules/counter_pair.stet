// A stop often has the same counter as its load's last pull. If that was misread, each entry may be
// impossible without the other's correction, so the two are partners and can be corrected at once.
import ./journal { Amendment, Correction, Entry }
import ./operation { Operation }
import ./refusal { Refusal }

// A stop and its load's last pull have the same counter.
spec fn share_counter(entries: [Entry], pull: Int, stop: Int) -> Bool {
  0 <= pull < stop < entries.size
    and entries[pull].job == entries[stop].job
    and entries[pull].standing() is some(:pull(some(pulled_at), _))
    and entries[stop].standing() is some(:stop(_, _, stopped_at, _, _))
    and pulled_at == stopped_at
    and every between in pull + 1..stop {
      entries[between].job != entries[stop].job
        or entries[between].standing() is not some(:load(_) | :pull(_, _) | :stop(_, _, _, _, _))
    }
}

// The entry whose counter can be corrected along with this one's. For a stop that's its load's last
// pull, if the two have the same counter, and for that pull it's the stop.
pub fn counter_partner(entries: [Entry], entry: Size) -> Size? {
  claim every other: Size {
    (result == other)
      == (share_counter(entries, entry, other) or share_counter(entries, other, entry))
  }

  own = try entries.get(entry)
  match own.standing() {
    some(:pull(some(counter), _)) => {
      next = entry + 1 + try entries[entry + 1..].find_where(it => sets_counter(it, own.job))
      if entries[next].standing() is some(:stop(_, _, read, _, _)) and read == counter {
        next
      } else {
        none
      }
    }
    some(:stop(_, _, counter, _, _)) => {
      last = try entries[..entry].find_last_where(it => sets_counter(it, own.job))
      if entries[last].standing() is some(:pull(some(read), _)) and read == counter {
        last
      } else {
        none
      }
    }
    else => none
  }
}

fn sets_counter(entry: Entry, job: Size) -> Bool {
  entry.job == job and entry.standing() is some(:load(_) | :pull(_, _) | :stop(_, _, _, _, _))
}

// The two corrections that an amendment of both counters makes, by their entries' positions. The
// partner's has the same time and reason, and changes only its counter.
pub fn for_both_counters(entries: [Entry], amendment: Amendment) -> Map<Size, Correction> {
  correction = amendment.correction
  partner = counter_partner(entries, amendment.entry) else fail Refusal.not_correctable
  counter = correction.operation?.counter() else fail Refusal.not_correctable
  was = entries[partner].standing() else panic("a partner hasn't been struck out")
  if correction.reason.is_blank() { fail Refusal.no_reason }
  if was.counter() == counter { fail Refusal.counter_unchanged }

  var corrections = Map<Size, Correction>()
  corrections[amendment.entry] = correction
  corrections[partner] = Correction { ..correction, operation: was.with_counter(counter) }
  corrections
}

// Whether `after` is `before` with the counter of `typed`, and is otherwise the same.
pub spec fn is_recounted(before: Operation?, after: Operation?, typed: Operation?) -> Bool {
  some(:pull(some(counter), _) | :stop(_, _, counter, _, _)) = typed else return false
  match before {
    some(:pull(_, sample)) => after == Operation.pull(counter, sample)
    some(:stop(pile, rest, _, jammed, reason)) =>
      after == Operation.stop(pile, rest, counter, jammed, reason)
    else => false
  }
}
