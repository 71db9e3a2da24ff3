// Inks, and the two units of the press that hold them.
import json { Json }

pub type Density = Decimal(2) where 0 <= it <= 3, "Enter a density from 0 to 3."

// `target` is the solid density that the shop prints each ink to. Saved readings are judged again
// at each replay, so another target needs a new edition of the rules.
pub table Ink | label: Str    | target: Density | color: Literal {
  black       | "Black"       | 1.70            | "#1d1d1f"
  cyan        | "Cyan"        | 1.40            | "#00a3dd"
  magenta     | "Magenta"     | 1.45            | "#e0157a"
  yellow      | "Yellow"      | 1.05            | "#ffd500"
  warm_red    | "Warm red"    | 1.30            | "#ee4a2f"
  reflex_blue | "Reflex blue" | 1.55            | "#1b2f9b"
  green       | "Green"       | 1.25            | "#0b9b6b"
}

pub Ink is Json

pub fn ink_names(inks: [Ink]) -> Text { inks.map(ink => ink.label).join(" + ") }

// The inks that are on the press. A unit that has none is clean.
pub data Units { first: Ink? = none, second: Ink? = none }

// The unit that each of a pass's inks goes in. A unit that has none isn't used by the pass, and
// keeps any ink that it had.
pub data Places { first: Ink? = none, second: Ink? = none }

pub Places is Json

pub fn Units.both(self) -> List<Ink?> { [@first, @second] }
pub fn Places.both(self) -> List<Ink?> { [@first, @second] }

pub fn Units.has(self, ink: Ink) -> Bool { @first == ink or @second == ink }

pub fn Places.has_just(self, ink: Ink, other: Ink?) -> Bool {
  (@first == ink and @second == other) or (@first == other and @second == ink)
}

// Chooses a unit for each of a pass's inks. An ink that's loaded stays in its unit, and a new one
// takes a clean unit if there is one.
pub fn Units.places_for(self, ink: Ink, other: Ink?) -> Places {
  claim result.has_just(ink, other)

  (straight, crossed) = (Places { first: ink, second: other }, Places { first: other, second: ink })
  if other is none and @has(ink) {
    return if @first == ink { straight } else { crossed }
  }

  if @washes_to(@inked(crossed)) < @washes_to(@inked(straight)) { crossed } else { straight }
}

pub fn Units.inked(self, places: Places) -> Units {
  Units {
    first: if places.first is none { @first } else { places.first },
    second: if places.second is none { @second } else { places.second },
  }
}

// The press as it would be once it was inked for a pass.
pub fn Units.inked_for(self, ink: Ink, other: Ink?) -> Units {
  claim result.has(ink) and (if other is some(second) { result.has(second) })

  // No other way to load those inks takes fewer washes.
  claim every units: Units {
    if units.has(ink) and (if other is some(second) { units.has(second) }) and other != ink {
      @washes_to(result) <= @washes_to(units)
    }
  }

  @inked(@places_for(ink, other))
}

pub fn Units.washes_to(self, next: Units) -> Int {
  washes(@first, next.first) + washes(@second, next.second)
}

fn washes(loaded: Ink?, wanted: Ink?) -> Int {
  if loaded is none or loaded == wanted { 0 } else { 1 }
}

pub fn Units.washed(self, first: Bool, second: Bool) -> Units {
  Units { first: if first { none } else { @first }, second: if second { none } else { @second } }
}

test "a loaded ink stays in its unit, and a new one takes the clean unit" {
  both = Units { first: :black, second: :cyan }
  expect both.inked_for(:cyan, :black) == both and both.inked_for(:cyan, none) == both
  expect both.inked_for(:green, :black) == Units { first: :black, second: :green }
  expect both.washes_to(both.inked_for(:magenta, :yellow)) == 2

  one = both.washed(true, false)
  expect one.inked_for(:cyan, none) == one
  expect one.inked_for(:green, none) == Units { first: :green, second: :cyan }
}
