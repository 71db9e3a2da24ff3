import ../pressroom
import ../rules/forecast { Forecast }
import ../rules/job { Job }
import ../wording { job_number }
import ./inks { InkChip }

pub view Sidebar(chosen: Size?) {
  <aside>
    <section aria-label="Inks on the press">
      <h2 class="caption">"Inks on the press"</h2>
      <ul class="units">
        for unit, ink in pressroom.shop.units.both() key unit {
          <li><small>"Unit {unit + 1} "</small><InkChip ink={ink}/></li>
        }
      </ul>
    </section>
    <nav aria-label="Jobs">
      <h2 class="caption">"Jobs"</h2>
      <div class="jobs">
        for is_open in [true, false] {
          for id, job in pressroom.shop.jobs if job.is_open() == is_open key id {
            <a href="/?job={job_number(id)}" aria-current={if chosen == id { "page" }}>
              <strong>{job.ticket.title}</strong>
              <small>
                "No. {job_number(id)}" if job.run is not none { " · on press" }
              </small>
              <Standing job={job}/>
            </a>
          }
        }
      </div>
    </nav>
  </aside>
}

view Standing(job: Job) {
  live forecast = Forecast(job)

  if not job.is_open() {
    <span class="badge">{job.status.name}</span>
  } else if job.issued == 0 {
    <span class="badge">"no paper"</span>
  } else {
    match @forecast.outlook() {
      :covered => <span class="badge success">"{@forecast.spare.with_commas()} spare"</span>
      :depends_on_sorting => <span class="badge warning">
        "{(-@forecast.spare).with_commas()} short"
      </span>
      :short => <span class="badge danger">"{(-@forecast.spare).with_commas()} short"</span>
    }
  }
}
