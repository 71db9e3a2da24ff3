// What's been typed into a form so far. A form is for one kind of operation, and uses only the
// fields that it needs.
import ./rules/ink { Density }
import ./rules/readings { Defect, InkReading, Millimeters, Sample }
import ./rules/ticket { Quantity }
import ./rules/operation { Operation }
import ./rules/pile { Sheets }

pub data Draft {
  issued: Sheets? = none,
  used: Sheets? = none,
  counter: Sheets? = none,
  jammed: Sheets? = none,
  saved: Sheets? = none,
  spoiled: Sheets? = none,
  held: Sheets? = none,
  returned: Sheets? = none,
  register: Millimeters? = none,
  densities: List<Density?> = [none, none],
  defect: Defect? = none,
  washes: List<Bool> = [false, false],
  is_clean: Bool = false,
  were_printed: Bool? = none,
  order: Quantity? = none,
  // No form has more than one field for words, such as a reason, a cause or a note.
  words: Text = "",
}

// The form as it would have been filled in for this operation, or none if that has no fields.
pub fn Draft.of(operation: Operation) -> Draft? {
  match operation {
    :issue(_, issued) => Draft { issued }
    :check_register(register, used) => Draft { register, used }
    :read_inks(readings, used) => Draft { densities: densities_of(readings), used }
    :pull(counter, sample) => Draft {
      counter,
      register: sample.register,
      densities: densities_of(sample.inks),
      defect: sample.defect,
    }
    :run_out(_, jammed) => Draft { jammed }
    :stop(_, _, counter, jammed, words) => Draft { counter, jammed, words }
    :wash_up(first, second) => Draft { washes: [first, second] }
    :rub(_, is_clean) => Draft { is_clean }
    :sort(_, saved, spoiled) => Draft { saved, spoiled }
    :write_off(_, spoiled, words) => Draft { spoiled, words }
    :feeder_write_off(_, spoiled, were_printed, words) => Draft { spoiled, were_printed, words }
    :hold(_, held, words) => Draft { held, words }
    :return_to_stock(_, returned) => Draft { returned }
    :change_order(order, words) => Draft { order, words }
    :note(words) => Draft { words }
    :begin(_) | :old_hang_plates | :hang_plates_in(_) | :load(_) => none
    :adjust(_) | :move_clock(_) | :finish | :cancel => none
  }
}

// The template for a write-off's form, which has one more question for the pile in the feeder.
pub fn write_off_template(pile: Size, feeder: Size?) -> Operation {
  if feeder == pile { :feeder_write_off(pile, 0, false, "") } else { :write_off(pile, 0, "") }
}

fn densities_of(readings: [InkReading]) -> List<Density?> {
  readings.map(reading => some(reading.density))
}

// Puts the draft's figures in place of those in `template`, which says what kind of operation it
// is, and for which pile or inks. Returns none while something is missing.
pub fn Draft.fill_in(self, template: Operation) -> Operation? {
  match template {
    :issue(pile, _) => :issue(pile, try @issued)
    :check_register(_, _) => :check_register(try @register, try @used)
    :read_inks(inks, _) => :read_inks(try @readings_of(inks), try @used)
    :pull(some(_), sample) => :pull(try @counter, try @sample_of(sample.inks))
    :pull(none, sample) => :pull(none, try @sample_of(sample.inks))
    :run_out(pile, _) => :run_out(pile, try @jammed)
    :stop(pile, rest, _, _, _) => :stop(pile, rest, try @counter, try @jammed, try @trimmed_words())
    :wash_up(_, _) => :wash_up(@washes[0], @washes[1])
    :rub(pile, _) => :rub(pile, @is_clean)
    :sort(pile, _, _) => :sort(pile, try @saved, try @spoiled)
    :write_off(pile, _, _) => :write_off(pile, try @spoiled, try @trimmed_words())
    :feeder_write_off(pile, _, _, _) =>
      :feeder_write_off(pile, try @spoiled, try @were_printed, try @trimmed_words())
    :hold(pile, _, _) => :hold(pile, try @held, try @trimmed_words())
    :return_to_stock(pile, _) => :return_to_stock(pile, try @returned)
    :change_order(_, _) => :change_order(try @order, try @trimmed_words())
    :note(_) => :note(try @trimmed_words())
    :begin(_) | :old_hang_plates | :hang_plates_in(_) | :load(_) => template
    :adjust(_) | :move_clock(_) | :finish | :cancel => template
  }
}

fn Draft.trimmed_words(self) -> Text? {
  if @words.is_blank() { none } else { @words.trim() }
}

fn Draft.readings_of(self, inks: [InkReading]) -> List<InkReading>? {
  var readings = List<InkReading>()
  for unit, reading in inks {
    readings.push(InkReading { ..reading, density: try @densities[unit] })
  }

  readings
}

fn Draft.sample_of(self, inks: [InkReading]) -> Sample? {
  Sample { register: try @register, inks: try @readings_of(inks), defect: @defect }
}

test "a correction's form starts out saying just what its entry does" (operation: Operation) {
  draft = Draft.of(operation) else return

  // The forms trim their words, and refuse blank ones.
  has_words = operation is :write_off(_, _, _)
    | :feeder_write_off(_, _, _, _)
    | :hold(_, _, _)
    | :stop(_, _, _, _, _)
    | :change_order(_, _)
    | :note(_)
  if has_words and draft.trimmed_words() != draft.words { return }
  expect draft.fill_in(operation) == operation
}
