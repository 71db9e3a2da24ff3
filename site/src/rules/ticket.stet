// A job ticket says what was ordered, and how it's to be printed.
import json { Json }
import ./ink { Ink, ink_names }
import ./pile { Sheets }

pub const max_passes = 4

pub type Quantity = Int where 1 <= it <= 500_000, "Enter a whole number from 1 to 500,000."
pub type Side = front | back

// How a pile is turned over to print its other side.
pub table Turn | label: Str {
  sideways     | "Turn side to side"
  tumble       | "Tumble end over end"
}

pub data Pass { side: Side, ink: Ink, second_ink: Ink? = none }

pub data Ticket {
  title: Text,
  customer: Text = "",
  stock: Text = "",
  // The finished sheets that the customer has to get.
  order: Quantity,
  // The sheets that cutting, folding and binding will spoil.
  finishing: Sheets,
  passes: List<Pass>,
  turn: Turn = :sideways,
} where 1 <= passes.size <= max_passes

pub Side is Json
pub Turn is Json
pub Pass is Json
pub Ticket is Json

pub fn Pass.inks(self) -> List<Ink> {
  if @second_ink is some(second) { [@ink, second] } else { [@ink] }
}

pub fn Pass.label(self) -> Text { "{ink_names(@inks())}, {@side.name}" }

pub fn Ticket.changes_side(self, pass: Size) -> Bool {
  pass > 0 and @passes[pass - 1].side != @passes[pass].side
}
