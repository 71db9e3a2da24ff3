// What's been typed into a form so far. A form is for one kind of operation, and uses only the
// fields that it needs.
import ./rules/operation { Operation }
import ./rules/pile { Sheets }

pub data Draft { sheets: Sheets? = none, spoiled: Sheets? = none, words: Text = "" }

// Puts the draft's figures in place of those in `template`, which says what kind of operation it
// is, and for which pile or inks. Returns none while something is missing.
pub fn Draft.fill_in(self, template: Operation) -> Operation? {
  match template {
    :sort(pile, _, _) => :sort(pile, try @sheets, try @spoiled)
    :write_off(pile, _, _) => :write_off(pile, try @spoiled, try @trimmed_words())
    :note(_) => :note(try @trimmed_words())
    else => template
  }
}

fn Draft.trimmed_words(self) -> Text? {
  if @words.is_blank() { none } else { @words.trim() }
}
