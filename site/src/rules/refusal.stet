// Why something can't go on the record, in words for the operator.
pub table Refusal    | message: Str {
  still_drying       | "The pile's drying timer hasn't ended."
  not_rubbed         | "The pile hasn't passed its rub check."
  not_sorted         | "The pile has held sheets to sort."
  no_rub_due         | "The pile has no rub check due."
  no_sheets          | "Enter at least one sheet."
  too_few_sheets     | "The pile doesn't have that many sheets left."
  too_few_good       | "The pile doesn't have that many good sheets."
  too_few_held       | "The pile doesn't have that many held sheets."
  too_few_counted    | "The pile doesn't have that many good sheets that a pull has counted. Take a pull first."
  kind_not_given     | "The pile is in the feeder, so the write-off has to say whether its sheets were printed."
  none_of_that_kind  | "The pile isn't in the feeder, and has no sheets of that kind."
  hold_in_feeder     | "Sheets can't be held by hand while their pile is in the feeder."
  hold_unjudged      | "The pile has sheets that no pull has judged. Take a pull first."
  hold_unexplained   | "Give a reason for the hold."
  counter_went_back  | "The counter is lower than it was at the last pull."
  stop_unexplained   | "Give a reason for the stop."
  stop_at_zero       | "None of the pile has been printed. To put it back, load another pile, or use Wash up early once any earlier sheets have had their pull."
  nothing_left       | "That leaves nothing to print. If the pile has run out, record its run-out instead."
  return_in_feeder   | "A pile can't go back to stock while it's in the feeder."
  return_printed     | "A pile that has had a pass can't go back to stock."
  no_such_pile       | "That pile hasn't been issued."
  pile_out_of_turn   | "Piles have to be issued in the order of their letters."
  wrong_pass         | "The pile isn't waiting for this pass."
  no_pile_ready      | "No pile is ready for this pass."
  feeder_empty       | "There's no pile in the feeder."
  feeder_busy        | "The pile in the feeder has to be run out or stopped first."
  out_of_step        | "The docket isn't at that step."
  wrong_plates       | "The plates aren't for this pass's inks."
  wrong_inks         | "The readings aren't for this pass's inks."
  nothing_printed    | "Nothing has been printed since the last pull."
  needs_closing_pull | "The last sheets printed still need a pull."
  press_busy         | "A pass is still on the press, until its wash-up."
  passes_remain      | "Some sheets still have a pass to go."
  too_few_to_finish  | "There aren't enough good sheets for the order and its finishing."
  job_closed         | "The job is closed."
  no_such_job        | "That job is no longer in the shop."
  ticket_in_use      | "The ticket can't be changed, since the job has entries on its record."
  not_correctable    | "That entry can't be corrected."
  changed_elsewhere  | "This has been changed in another tab. Cancel, and open it again."
  no_reason          | "Give a reason for the correction."
  nothing_changed    | "That's what the entry already says."
  counter_unchanged  | "To correct both counters, enter a different counter."
}
