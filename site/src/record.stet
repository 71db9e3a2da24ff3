// The lines of a job's record.
import fields
import ./describe { describe, is_fault }
import ./rules/forecast { Forecast }
import ./rules/job { Job }
import ./rules/journal { Entry, Journal }
import ./rules/readings { Tolerances }
import ./wording { sheets }

// An entry has a line for its original and one for each correction. Only the last has the counts,
// and not even that one if it strikes the entry out.
pub data Line {
  // The entry's position in the journal.
  entry: Size,
  key number: Text,
  at: Moment,
  text: Text,
  // These are the ones that the entry was judged by.
  tolerances: Tolerances,
  reason: Text? = none,
  is_superseded: Bool = true,
  is_fault: Bool = false,
  newly_held: Int = 0,
  good: Int? = none,
  held: Int? = none,
  spoiled: Int? = none,
  spare: Int? = none,
}

pub Line is fields.Fields

pub fn Line.text_with_outcome(self) -> Text {
  if @newly_held > 0 { "{@text}. {sheets(@newly_held)} held" } else { @text }
}

pub fn record_of(journal: Journal, id: Size) -> List<Line> {
  var job = Job(journal.tickets[id]), lines = List<Line>(), number = 0
  for position, entry in journal.entries {
    if entry.job != id { continue }
    number += 1
    lines.append(versions(entry, position, number, job))

    edit last = lines[lines.size - 1]
    last.is_superseded = false
    operation = entry.standing() else continue
    held_before = job.held()
    job.apply(operation, entry.at) catch _ { panic("only a journal that replays is ever kept") }
    last.newly_held = max(0, job.held() - held_before)
    last.is_fault = is_fault(operation, job.tolerances)
    (last.good, last.held, last.spoiled) = (job.good(), job.held(), job.spoiled())
    last.spare = Forecast(job).spare
  }

  lines
}

fn versions(entry: Entry, position: Size, number: Int, job: Job) -> List<Line> {
  original = Line {
    entry: position,
    number: "{number}",
    at: entry.at,
    text: describe(entry.original, job.ticket, job.tolerances),
    tolerances: job.tolerances,
  }

  var lines: List<Line> = [original]
  for index, correction in entry.corrections {
    text = correction.operation.map(it => describe(it, job.ticket, job.tolerances))
    lines.push(Line {
      ..original,
      number: "{number}.{index + 1}",
      at: correction.at,
      text: text else "Struck out",
      reason: correction.reason,
    })
  }

  lines
}
