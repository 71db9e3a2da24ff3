import ../pressroom
import ../rules/fit { Fit, other_jobs }
import ../rules/ink { ink_names }
import ../rules/job { Job }
import ../wording { job_number }

// This shows only while one of the job's piles is drying.
pub view OtherJobs(id: Size, job: Job) {
  live is_drying = job.is_drying(pressroom.now)
  live fits = other_jobs(pressroom.shop, id, pressroom.now)

  if job.is_open() and @is_drying {
    <section class="meanwhile" aria-label="While the piles dry">
      <h3 class="caption">"While the piles dry"</h3>
      if @fits.is_empty() { <p>"No other job is waiting for the press."</p> }
      for rank, fit in @fits {
        ticket = pressroom.shop.jobs[fit.job].ticket
        is_best = rank == 0 and fit.readiness == :ready and not fit.already_loaded.is_empty()
        <a href="/?job={job_number(fit.job)}" class.best={is_best}>
          <span>
            <b>{ticket.title}</b>
            ", pass {fit.pass + 1}: {ink_names(ticket.passes[fit.pass].inks())}"
          </span>
          if is_best { <strong class="badge success">"Best fit"</strong> }
          <small>{explain(fit)}</small>
        </a>
      }
    </section>
  }
}

fn explain(fit: Fit) -> Text {
  loaded = if fit.already_loaded.is_empty() {
    "None of its inks"
  } else {
    ink_names(fit.already_loaded)
  }

  washes = if fit.washes == 0 { "nothing" } else { fit.washes.with_noun("unit", "units") }
  readiness = match fit.readiness {
    :ready => "A pile is ready."
    :waiting => "No pile is ready yet."
    :no_paper => "It has no paper."
  }

  "{loaded} loaded, {washes} to wash. {readiness}"
}
