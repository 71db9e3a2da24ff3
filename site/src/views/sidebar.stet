import icons { Icon }
import router
import widgets/dialog
import widgets/menus
import ../pressroom
import ../rules/forecast { Forecast }
import ../rules/job { Job }
import ../wording { job_number }
import ./inks { InkChip }
import ./ticket_form { TicketDialog }

action ask_to_start_over(with_samples: Bool) {
  skip if running

  detail = "This erases every job and its record from this browser, and resets the clock."
  if await dialog.confirm("Start over?", detail, accept: "Erase everything", is_destructive: true) {
    pressroom.start_over(with_samples)
    router.push("/?job={job_number(0)}")
  }
}

pub view Sidebar(chosen: Size?) {
  <aside>
    <section aria-label="Inks on the press">
      <h2 class="caption">"Inks on the press"</h2>
      <ul class="units">
        for unit, ink in pressroom.shop.units.both() key unit {
          <li><small>"Unit {unit + 1} "</small><InkChip ink={ink}/></li>
        }
      </ul>
    </section>
    <nav aria-label="Jobs">
      <h2 class="caption">"Jobs"</h2>
      <div class="jobs">
        for is_open in [true, false] {
          for id, job in pressroom.shop.jobs if job.is_open() == is_open key id {
            <a href="/?job={job_number(id)}" aria-current={if chosen == id { "page" }}>
              <strong>{job.ticket.title}</strong>
              <small>
                "No. {job_number(id)}"
                if activity(job, pressroom.now) is some(doing) { " · {doing}" }
              </small>
              <Standing job={job}/>
            </a>
          }
        }
      </div>
    </nav>
    <ShopButtons/>
  </aside>
}

// The most pressing thing about a job, so that a timer isn't missed from another job's screen.
fn activity(job: Job, now: Moment) -> Text? {
  if not job.is_open() { return none }
  if job.pull_due_at() is some(due) and due <= now { return "pull due" }
  if job.run is not none { return "on press" }
  if job.piles.any(pile => pile.has_sheets() and pile.is_rub_due(now)) { return "rub due" }
  if job.is_drying(now) { "drying" } else { none }
}

view ShopButtons() {
  var is_writing = false

  <div class="row">
    <button class="small" on.click={@is_writing = true}><Icon name={icons.plus}/>"New job"</button>
    <menus.Menu class="small ghost">
      view label() { "Start over" }
      <menus.MenuItem on.click={ask_to_start_over(true)}>"With the sample jobs"</menus.MenuItem>
      <menus.MenuItem on.click={ask_to_start_over(false)}>"With an empty shop"</menus.MenuItem>
    </menus.Menu>
  </div>
  if @is_writing { <TicketDialog on.close={@is_writing = false}/> }
}

view Standing(job: Job) {
  live forecast = Forecast(job)

  if not job.is_open() {
    <span class="badge">{job.status.name}</span>
  } else if job.issued == 0 {
    <span class="badge">"no paper"</span>
  } else {
    match @forecast.outlook() {
      :covered => <span class="badge success">"{@forecast.spare.with_commas()} spare"</span>
      :depends_on_sorting => <span class="badge warning">
        "{(-@forecast.spare).with_commas()} short"
      </span>
      :short => <span class="badge danger">"{(-@forecast.spare).with_commas()} short"</span>
    }
  }
}
