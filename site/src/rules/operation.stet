import json { Json }
import ./ink { Places }
import ./pile { Sheets }
import ./readings { InkReading, Millimeters, Sample, Tolerances }
import ./ticket { Quantity }

// Everything that the operator can put on a job's record. Piles and passes count from 0.
pub type Operation =
  | issue(pile: Size, sheets: Sheets)
  | begin(pass: Size)
  // Only old records have this. It doesn't say where the inks went, so each replay chooses again.
  | old_hang_plates
  // `places` has each of the pass's inks in the unit that the docket named for it.
  | hang_plates_in(places: Places)
  | load(pile: Size)
  | check_register(register: Millimeters, used: Sheets)
  | read_inks(readings: List<InkReading>, used: Sheets)
  // There's no counter to read once the pile has run out or been stopped.
  | pull(counter: Sheets?, sample: Sample)
  | run_out(pile: Size, jammed: Sheets)
  // `rest` is the new pile that the unprinted sheets become.
  | stop(pile: Size, rest: Size, counter: Sheets, jammed: Sheets, reason: Text)
  | wash_up(first_unit: Bool, second_unit: Bool)
  | rub(pile: Size, is_clean: Bool)
  | sort(pile: Size, saved: Sheets, spoiled: Sheets)
  | write_off(pile: Size, sheets: Sheets, cause: Text)
  // The pile in the feeder has both kinds of sheet, so this says if they'd had the pass.
  | feeder_write_off(pile: Size, sheets: Sheets, were_printed: Bool, cause: Text)
  | hold(pile: Size, sheets: Sheets, reason: Text)
  | return_to_stock(pile: Size, sheets: Sheets)
  | adjust(tolerances: Tolerances)
  | change_order(order: Quantity, agreed_with: Text)
  | note(text: Text)
  | move_clock(seconds: Size)
  | finish
  | cancel

pub Operation is Json { old_hang_plates as "hang_plates" }

// Readings were judged by the tolerances of their time, so those can only be changed from now on.
// A move of the clock is the page's own word on what happened.
pub fn Operation.can_be_corrected(self) -> Bool { self is not :adjust(_) | :move_clock(_) }

pub fn Operation.counter(self) -> Sheets? {
  match self {
    :pull(counter, _) => counter
    :stop(_, _, counter, _, _) => counter
    else => none
  }
}

// This is none unless it's a pull or a stop.
pub fn Operation.with_counter(self, counter: Sheets) -> Operation? {
  match self {
    :pull(_, sample) => :pull(counter, sample)
    :stop(pile, rest, _, jammed, reason) => :stop(pile, rest, counter, jammed, reason)
    else => none
  }
}
