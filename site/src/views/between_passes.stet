// The top of the docket while the job is off the press.
import ../pressroom
import ../rules/job { Job }
import ../wording { job_number }
import ./entry_form { record_at_once }

pub view BetweenPasses(id: Size, job: Job) {
  if not job.is_open() {
    <h2>"The docket is closed"</h2>
    <p>"The job record has every entry, and is ready to print."</p>
  } else if job.passes_awaited().first() is some(next) {
    <NextPass id={id} job={job} next={next}/>
  } else if job.piles.any(pile => pile.has_sheets()) {
    <Finishing id={id} job={job}/>
  } else {
    <h2>"Waiting for paper"</h2>
    <p>"The docket opens once the job has good sheets to print."</p>
  }
}

view NextPass(id: Size, job: Job, next: Size) {
  live ready = job.passes_awaited().filter(pass => job.has_pile_ready_for(pass, pressroom.now))

  <h2>"Next is pass {next + 1} of {job.ticket.passes.size}: {job.ticket.passes[next].label()}"</h2>
  if pressroom.shop.job_on_press() is some(other) {
    <p>
      <a href="/?job={job_number(other)}">{pressroom.shop.jobs[other].ticket.title}</a>
      " is on the press until its wash-up."
    </p>
  } else if @ready.is_empty() {
    <p>
      "No pile is ready. Each needs its timer ended, its rub check passed and its held sheets sorted."
    </p>
  } else {
    <div class="row">
      for pass in @ready {
        <button class.primary={pass == next} on.click={record_at_once(id, :begin(pass))}>
          "Begin pass {pass + 1}"
        </button>
      }
    </div>
    if @ready.any(pass => pass != next) {
      <p class="muted">
        "Run pass {next + 1} first if you can. Piles that are left behind will need a make-ready of their own."
      </p>
    }
  }
}

view Finishing(id: Size, job: Job) {
  <h2>"Every pass is printed"</h2>
  match job.obstacle_to_finishing(pressroom.now) {
    none => <div>
      <button class="primary" on.click={record_at_once(id, :finish)}>"Send to finishing"</button>
    </div>
    some(:too_few_to_finish) => <p>
      "The job is short. Make it up, or agree a smaller order, before it goes to finishing."
    </p>
    some(_) => <p>"It can go to finishing once each pile is dry, rubbed and sorted."</p>
  }
}
