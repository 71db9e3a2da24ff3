// The docket's numbered steps, and which of the record's lines belong under each.
import ./record { Line }
import ./rules/job { Job }
import ./rules/journal { Journal }
import ./rules/operation { Operation }

pub table Step | title: Str       | purpose: Str {
  plates       | "Plates"         | "Ink the units and hang the plates"
  paper        | "Paper"          | "Check the edges and load a pile"
  register     | "Register"       | "Bring the marks into line"
  color        | "Ink readings"   | "Bring each ink to its density"
  printing     | "Print and pull" | "Run the piles, pulling samples on time"
  wash_up      | "Wash-up"        | "Wash the units, or leave an ink in"
}

pub fn current_step(job: Job) -> Step? {
  run = try job.run
  has_work =
    job.unchecked() > 0 or job.is_feeder_busy() or job.piles.any(pile => pile.awaits(run.pass))
  match run.stage {
    :plates => :plates
    :printing => if has_work { :printing } else { :wash_up }
    // A long make-ready can use up a small pile.
    _ if not (run.feeder is some(pile) and job.piles[pile].has_sheets()) => :paper
    :register => :register
    :color => :color
  }
}

table step_of(operation: Operation) -> Step? {
  :old_hang_plates              => :plates
  :hang_plates_in(_)            => :plates
  :load(_)                      => :paper
  :check_register(_, _)         => :register
  :read_inks(_, _)              => :color
  :pull(_, _) or :run_out(_, _) => :printing
  :stop(_, _, _, _, _)          => :printing
  else                          => none
}

// The entries that stand for one step of the job's latest run.
pub fn lines_of_step(journal: Journal, lines: [Line], step: Step) -> List<Line> {
  var found = List<Line>()
  for line in lines {
    if line.is_superseded { continue }
    operation = journal.entries[line.entry].standing() else continue
    if operation is :begin(_) { found.clear() }
    if step_of(operation) == step { found.push(line) }
  }

  found
}
