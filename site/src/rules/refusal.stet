// Why something can't go on the record, in words for the operator.
pub table Refusal   | message: Str {
  still_drying      | "The pile's drying timer hasn't ended."
  not_rubbed        | "The pile hasn't passed its rub check."
  not_sorted        | "The pile has held sheets to sort."
  no_rub_due        | "The pile has no rub check due."
  no_sheets         | "Enter at least one sheet."
  too_few_sheets    | "The pile doesn't have that many sheets left."
  too_few_held      | "The pile doesn't have that many held sheets."
  counter_went_back | "The counter is lower than it was at the last pull."
}
