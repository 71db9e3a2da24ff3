// Small jobs in black, and the steps that the rules' tests share.
import ./ink { Places }
import ./job { Job }
import ./operation { Operation }
import ./pile { Sheets }
import ./readings { Sample, on_target }
import ./ticket { Pass, Ticket }

pub fn two_sided_leaflet() -> Ticket {
  passes: List<Pass> = [Pass { side: :front, ink: :black }, Pass { side: :back, ink: :black }]
  Ticket { title: "Leaflet", order: 1000, finishing: 50, passes }
}

pub fn front_twice_notice() -> Ticket {
  pass = Pass { side: :front, ink: :black }
  Ticket { title: "Notice", order: 500, finishing: 0, passes: [pass, pass] }
}

pub fn two_sided_notice() -> Ticket {
  Ticket { ..front_twice_notice(), passes: two_sided_leaflet().passes }
}

// These are the plates that the docket asks for, on a press that's clean or has black in unit 1.
pub const black_plates = Operation.hang_plates_in(Places { first: :black })

pub fn good_sample() -> Sample { Sample { register: 0.05, inks: on_target([:black]) } }
pub fn bad_sample() -> Sample { Sample { ..good_sample(), defect: :hickeys } }

pub fn with_piles(sizes: [Sheets]) -> Job {
  var job = Job(two_sided_leaflet())
  for pile, sheets in sizes { job.apply(:issue(pile, sheets), Clock.now()) }
  job
}

// Spoils 30 sheets of the pile.
pub fn set_up(edit job: Job, pass: Size, pile: Size, now: Moment) {
  job.apply(:begin(pass), now)
  job.apply(black_plates, now)
  job.apply(:load(pile), now)
  job.apply(:check_register(0.05, 10), now)
  job.apply(:read_inks(on_target([:black]), 20), now)
}

// The first pile has 1,000 sheets, and is set up for pass 1 with none spoiled.
pub fn ready_to_print() -> List<Operation> {
  [
    :issue(0, 1000),
    :begin(0),
    black_plates,
    :load(0),
    :check_register(0.05, 0),
    :read_inks(on_target([:black]), 0),
  ]
}

// Prints a pass on the first pile, which is dry and rubbed two hours later.
pub fn print_pass(edit job: Job, pass: Size, now: Moment) {
  set_up(edit job, pass, 0, now)
  job.apply(:run_out(0, 0), now)
  job.apply(:pull(none, good_sample()), now)
  job.apply(:wash_up(false, false), now)
  job.apply(:rub(0, true), now + 2h)
}
