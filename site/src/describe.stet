// Each operation in the words that the record uses.
import ./rules/operation { Operation }
import ./rules/pile { pile_name }
import ./rules/readings { InkReading, Sample, Tolerances }
import ./rules/ticket { Ticket }
import ./wording { sheets, time_in_words }

// `rest_size` is how many sheets a stop puts in its new pile, if that's known.
pub fn describe(
  operation: Operation,
  ticket: Ticket,
  tolerances: Tolerances,
  rest_size: Int?,
) -> Text {
  verdict = if is_fault(operation, tolerances) { "failed" } else { "passed" }
  match operation {
    :issue(pile, count) => "Issued {sheets(count)} as pile {pile_name(pile)}"
    // An entry that's been superseded isn't replayed, so nothing has checked its pass.
    :begin(pass) if pass >= ticket.passes.size => "Began a pass that isn't on the ticket"
    :begin(pass) => "Began pass {pass + 1}: {ticket.passes[pass].label()}"
    :old_hang_plates | :hang_plates_in(_) => "Plates hung and units inked"
    :load(pile) => "Loaded pile {pile_name(pile)}"
    :check_register(register, used) => "Register {verdict}: {register} mm, {sheets(used)} used"
    :read_inks(readings, used) =>
      "Ink readings {verdict}: {densities(readings)}, {sheets(used)} used"
    :pull(some(counter), sample) => "Pull at {counter.with_commas()} {verdict}: {findings(sample)}"
    :pull(none, sample) => "Pull at the end of the pile {verdict}: {findings(sample)}"
    :run_out(pile, jammed) => "Pile {pile_name(pile)} ran out, {sheets(jammed)} jammed"
    :stop(pile, rest, counter, jammed, reason) =>
      "Pile {pile_name(pile)} stopped at {counter.with_commas()}, {sheets(jammed)} jammed, "
        + "{rest_size.map(sheets) else "the rest"} to pile {pile_name(rest)}: {reason}"
    :wash_up(first, second) => "Pass ended, {washing(first, second)}"
    :rub(pile, _) => "Rub check on pile {pile_name(pile)} {verdict}"
    :sort(pile, saved, spoiled) =>
      "Sorted pile {pile_name(pile)}: {saved.with_commas()} saved, {spoiled.with_commas()} spoiled"
    :write_off(pile, count, cause) => "Wrote off {sheets(count)} of pile {pile_name(pile)}: {cause}"
    :feeder_write_off(pile, count, were_printed, cause) => {
      kind = if were_printed { "printed" } else { "unprinted" }
      "Wrote off {sheets(count)} of pile {pile_name(pile)}, {kind} on this pass: {cause}"
    }
    :hold(pile, count, reason) => "Held {sheets(count)} of pile {pile_name(pile)}: {reason}"
    :return_to_stock(pile, count) => "Returned {sheets(count)} of pile {pile_name(pile)} to stock"
    :adjust(next) => "Tolerances changed. {describe_tolerances(next)}"
    :change_order(order, agreed_with) =>
      "Order changed to {sheets(order)}, agreed with {agreed_with}"
    :note(text) => "Note: {text}"
    :move_clock(seconds) => "Clock moved ahead {time_in_words(seconds)}"
    :finish => "Sent to finishing"
    :cancel => "Job canceled"
  }
}

pub fn is_fault(operation: Operation, tolerances: Tolerances) -> Bool {
  match operation {
    :check_register(register, _) => not tolerances.accepts_register(register)
    :read_inks(readings, _) => not tolerances.accepts_inks(readings)
    :pull(_, sample) => not tolerances.accepts(sample)
    :rub(_, is_clean) => not is_clean
    else => false
  }
}

pub fn describe_tolerances(tolerances: Tolerances) -> Text {
  "Register within {tolerances.register} mm, density ±{tolerances.density}, "
    + "a pull every {tolerances.pull_every} min. "
    + "Drying {tolerances.drying} min, and {tolerances.drying_after_smear} more after a smear. "
    + "Each pass is allowed {sheets(tolerances.make_ready)} and {tolerances.running_waste}%."
}

fn densities(readings: [InkReading]) -> Text {
  readings.map(reading => "{reading.ink.label} {reading.density}").join(", ")
}

fn findings(sample: Sample) -> Text {
  readings = "{sample.register} mm, {densities(sample.inks)}"
  if sample.defect is some(defect) { "{defect.label.lower_ascii()}, {readings}" } else { readings }
}

table washing(first: Bool, second: Bool) -> Str {
  true  | true  => "both units washed"
  true  | false => "unit 1 washed"
  false | true  => "unit 2 washed"
  false | false => "inks left in"
}
