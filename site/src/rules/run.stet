// A run is one pass on the press, from its plates to its wash-up.

pub type Stage = plates | register | color | printing

pub data Run {
  pass: Size,
  stage: Stage = :plates,
  // The pile that's in the feeder.
  feeder: Size? = none,
  make_ready_used: Int = 0,
  // The time of the last pull, or before the first one, of the sheet that was passed for color.
  checked_at: Moment,
  has_fault: Bool = false,
}
