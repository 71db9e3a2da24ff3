// A proof about which ink is in each unit, over the whole journal. None of this runs.
import ./ink { Ink }
import ./journal { Entry, replayed }
import ./ticket { Ticket }

// Whether the unit has what the last plates to use it put there, or is clean if it's been washed
// since. Old plates don't say which units they used, so nothing is known after those.
spec fn is_as_left(entries: [Entry], is_first: Bool, ink: Ink?) -> Bool {
  last = entries.last() else return ink is none
  match last.standing() {
    some(:old_hang_plates) => true
    some(:hang_plates_in(places)) if is_first and places.first is not none => ink == places.first
    some(:hang_plates_in(places)) if not is_first and places.second is not none =>
      ink == places.second
    some(:wash_up(first, second)) if (is_first and first) or (not is_first and second) =>
      ink is none
    else => is_as_left(entries[..entries.size - 1], is_first, ink)
  }
}

// However the entries before them are corrected, no ink leaves the unit that its plates name for
// the other, and none comes back once it's washed out.
pub proof fn inks_stay_in_their_units(tickets: [Ticket], entries: [Entry]) {
  claim if replayed(tickets, entries) is some(shop) {
    is_as_left(entries, true, shop.units.first) and is_as_left(entries, false, shop.units.second)
  }

  if entries.size > 0 {
    inks_stay_in_their_units(tickets, entries[..entries.size - 1])
  }
}
