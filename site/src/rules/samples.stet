// The shift that a first visit walks in on. It's recorded by the same rules as any other.
import ./ink { Ink, Places }
import ./journal { Amendment, Correction, Journal }
import ./operation { Operation }
import ./readings { InkReading, Sample, on_target }
import ./ticket { Pass, Ticket }

const program = Ticket {
  title: "Harbor Festival program",
  customer: "Port Ellery Arts Council",
  stock: "100 lb gloss text, 19 × 25 in",
  order: 3000,
  finishing: 90,
  passes: [
    Pass { side: :front, ink: :black, second_ink: :cyan },
    Pass { side: :front, ink: :magenta, second_ink: :yellow },
    Pass { side: :back, ink: :black, second_ink: :cyan },
    Pass { side: :back, ink: :magenta, second_ink: :yellow },
  ],
}

const tide_tables = Ticket {
  title: "Tide tables",
  customer: "Ellery Harbor Board",
  stock: "70 lb uncoated offset, 17½ × 22½ in",
  order: 1500,
  finishing: 40,
  passes: [
    Pass { side: :front, ink: :black, second_ink: :cyan },
    Pass { side: :back, ink: :black },
  ],
  turn: :tumble,
}

const menu = Ticket {
  title: "Winter menu",
  customer: "The Copper Kettle",
  stock: "80 lb felt cover, 20 × 26 in",
  order: 800,
  finishing: 30,
  passes: [
    Pass { side: :front, ink: :black, second_ink: :warm_red },
    Pass { side: :back, ink: :warm_red },
  ],
}

const seed_packets = Ticket {
  title: "Seed packets",
  customer: "Marsh Lane Nursery",
  stock: "60 lb kraft, 19 × 25 in",
  order: 2400,
  finishing: 120,
  passes: [
    Pass { side: :front, ink: :green, second_ink: :yellow },
    Pass { side: :front, ink: :black },
  ],
}

// An operation, and the minutes that went by after it.
type Timed = (Operation, Int)

pub fn sample_shift(now: Moment) -> Journal {
  record_shift(now) catch _ { panic("the sample shift breaks a rule") }
}

fn record_shift(now: Moment) -> Journal {
  var journal = Journal()
  for ticket in [program, tide_tables, menu, seed_packets] { _ = journal.add_job(ticket) }

  shift: List<(Size, List<Timed>)> = [(2, menu_work()), (1, tide_table_work()), (0, program_work())]
  var at = now - 1m * shift.sum(((_, work)) => work.sum(timed => timed.1))
  for (job, work) in shift {
    for (operation, minutes) in work {
      journal.record(job, [operation], at)
      at += 1m * minutes
    }
  }

  miscount = journal.entries.find_last_where(entry => entry.original is :run_out(_, _))
    else panic("a pile has run out")
  reason = "Found three more under the feedboard"
  correction = Correction { at: now - 2m, reason, operation: :run_out(0, 9) }
  journal.correct(Amendment { entry: miscount, correction })
  journal
}

// A hard make-ready has left this job short.
fn menu_work() -> List<Timed> {
  inks = menu.passes[0].inks()
  [
    (:issue(0, 980), 4), (:begin(0), 9), (plates_of(menu.passes[0]), 3), (:load(0), 5),
    (:check_register(0.60, 45), 6), (:check_register(0.25, 40), 5), (:check_register(0.08, 25), 4),
    (:read_inks(on_target(inks), 30), 9), (:pull(500, usual_sample(inks)), 6), (:run_out(0, 12), 1),
    (:pull(none, usual_sample(inks)), 12), (:wash_up(false, true), 5),
  ]
}

fn tide_table_work() -> List<Timed> { [(:issue(0, 900), 0), (:issue(1, 900), 3)] }

// Two passes went well, and a pull on the third has held sheets in two piles.
fn program_work() -> List<Timed> {
  sample = usual_sample(program.passes[2].inks())
  issues: List<Timed> = [(:issue(0, 1200), 0), (:issue(1, 1200), 0), (:issue(2, 1150), 4)]
  so_far: List<Timed> = [
    (:pull(480, sample), 9),
    (:pull(960, sample), 2),
    (:run_out(0, 6), 3),
    (:load(1), 4),
    (:pull(140, Sample { ..sample, defect: :hickeys }), 6),
    (:pull(160, sample), 4),
  ]
  issues + whole_pass(0) + whole_pass(1) + set_up(2) + so_far
}

fn set_up(pass: Size) -> List<Timed> {
  [
    (:begin(pass), 10),
    (plates_of(program.passes[pass]), 3),
    (:load(0), 4),
    (:check_register(0.30, 15), 4),
    (:check_register(0.05, 15), 5),
    (:read_inks(on_target(program.passes[pass].inks()), 25), 9),
  ]
}

fn whole_pass(pass: Size) -> List<Timed> {
  sample = usual_sample(program.passes[pass].inks())
  var work = set_up(pass)
  for pile in 0..3 {
    if pile > 0 { work.push((:load(pile), 8)) }
    work.extend([
      (:pull(550, copy sample), 9),
      (:run_out(pile, 7 + pile), 1),
      (:pull(none, copy sample), 2),
    ])
  }

  work.push((:wash_up(true, true), 90))
  for pile in 0..3 { work.push((:rub(pile, true), 1)) }
  work
}

// In this shift, the docket always names unit 1 for a pass's first ink.
fn plates_of(pass: Pass) -> Operation {
  :hang_plates_in(Places { first: pass.ink, second: pass.second_ink })
}

fn usual_sample(inks: [Ink]) -> Sample {
  Sample { register: 0.05, inks: inks.map(ink => InkReading { ink, density: ink.target + 0.02 }) }
}
