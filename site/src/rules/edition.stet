// An entry is always judged by the edition of the rules that it was made under, even once it's been
// corrected. So to change a rule or an ink's target, add an edition, and leave the others alone.
import json { Json }

pub type Edition =
  // A failed pull holds only the sheets printed since the pull before it.
  | first
  // A failed pull holds sorted sheets again.
  | second

pub Edition is Json

pub const current_edition = Edition.second
