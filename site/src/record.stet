// The lines of a job's record.
import fields
import ./describe { describe, is_fault }
import ./rules/forecast { Forecast }
import ./rules/job { Job }
import ./rules/journal { Entry, Journal }
import ./rules/readings { Tolerances, usual_tolerances }
import ./rules/ticket { Ticket }
import ./wording { sheets }

// An entry has a line for its original and one for each correction. Only the last has the counts,
// and not even that one if it strikes the entry out.
pub data Line {
  // The entry's position in the journal.
  entry: Size,
  key number: Text,
  at: Moment,
  text: Text,
  // These are the ones that the entry was judged by.
  tolerances: Tolerances,
  // The pile that was in the feeder at the entry's place.
  feeder: Size?,
  // The sheets that this version of a stop puts in its new pile, after the earlier entries as they
  // now stand. A superseded one may no longer be possible.
  rest_size: Int?,
  reason: Text? = none,
  is_superseded: Bool = true,
  is_fault: Bool = false,
  newly_held: Int = 0,
  good: Int? = none,
  held: Int? = none,
  spoiled: Int? = none,
  spare: Int? = none,
}

pub Line is fields.Fields

// A hold by hand isn't a failed check, and its text already has its number.
pub fn Line.text_with_outcome(self) -> Text {
  if @is_fault and @newly_held > 0 { "{@text}. {sheets(@newly_held)} held" } else { @text }
}

spec fn line_count(entries: [Entry], id: Size) -> Int {
  entries.sum(entry => if entry.job == id { 1 + entry.corrections.size } else { 0 })
}

// The job's latest change of tolerances among these entries, or else the usual ones.
spec fn tolerances_after(entries: [Entry], id: Size) -> Tolerances {
  last = entries.last() else return usual_tolerances
  if last.job == id and last.standing() is some(:adjust(tolerances)) { return tolerances }
  tolerances_after(entries[..entries.size - 1], id)
}

// Version 0 is the original, and the rest are its corrections.
spec fn shows(line: Line, entry: Entry, version: Int, ticket: Ticket) -> Bool {
  if version == 0 {
    return line.at == entry.at
      and line.reason is none
      and line.text == describe(entry.original, ticket, line.tolerances, line.rest_size)
  }

  correction = entry.corrections[version - 1]
  line.at == correction.at and line.reason == correction.reason and match correction.operation {
    some(operation) => line.text == describe(operation, ticket, line.tolerances, line.rest_size)
    none => line.text == "Struck out"
  }
}

// Whether the lines have every version of the job's entries among the journal's first `count`.
spec fn has_every_version(lines: [Line], journal: Journal, id: Size, count: Int) -> Bool {
  every position in 0..count {
    (earlier, entry) = (journal.entries[..position], journal.entries[position])
    entry.job != id or every version in 0..=entry.corrections.size {
      lines.get(line_count(earlier, id) + version) is some(line)
        and line.entry == position
        and line.tolerances == tolerances_after(earlier, id)
        and line.is_superseded == (version < entry.corrections.size)
        and shows(line, entry, version, journal.tickets[id])
    }
  }
}

pub fn record_of(journal: Journal, id: Size) -> List<Line> {
  // The record has every version of every entry of the job, in order, and nothing else.
  claim has_every_version(result, journal, id, journal.entries.size)
  claim result.size == line_count(journal.entries, id)

  var job = Job(journal.tickets[id]), lines = List<Line>(), number = 0
  for position, entry in journal.entries {
    invariant lines.size == line_count(journal.entries[..position], id)
    invariant job.tolerances == tolerances_after(journal.entries[..position], id)
    invariant has_every_version(lines, journal, id, position)

    if entry.job != id { continue }
    number += 1
    lines.append(versions(entry, position, number, job))

    edit last = lines[lines.size - 1]
    last.is_superseded = false
    operation = entry.standing() else continue
    held_before = job.held()
    entry.replay_on(edit job, operation)
    last.newly_held = max(0, job.held() - held_before)
    last.is_fault = is_fault(operation, job.tolerances)
    (last.good, last.held, last.spoiled) = (job.good(), job.held(), job.spoiled())
    last.spare = Forecast(job).spare
  }

  lines
}

fn versions(entry: Entry, position: Size, number: Int, job: Job) -> List<Line> {
  claim result.size == 1 + entry.corrections.size and every version, line in result {
    line.entry == position
      and line.tolerances == job.tolerances
      and line.is_superseded
      and shows(line, entry, version, job.ticket)
  }

  original_rest = job.rest_size(entry.original, entry.at, entry.edition)
  original = Line {
    entry: position,
    number: "{number}",
    at: entry.at,
    text: describe(entry.original, job.ticket, job.tolerances, original_rest),
    tolerances: job.tolerances,
    feeder: job.feeder(),
    rest_size: original_rest,
  }

  var lines: List<Line> = [original]
  for index, correction in entry.corrections {
    rest_size = match correction.operation {
      some(operation) => job.rest_size(operation, entry.at, entry.edition)
      none => none
    }

    text = correction.operation.map(it => describe(it, job.ticket, job.tolerances, rest_size))
    lines.push(Line {
      ..original,
      number: "{number}.{index + 1}",
      at: correction.at,
      text: text else "Struck out",
      rest_size,
      reason: correction.reason,
    })
  }

  lines
}
