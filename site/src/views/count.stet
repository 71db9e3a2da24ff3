// The sheets in hand, set against the sheets that are still needed.
import ../rules/forecast { Forecast, make_up }
import ../rules/job { Job }
import ../wording { sheets }

type Shade = good | held | spoiled | order | finishing | pass
data Part { key label: Text, count: Int, shade: Shade }

// `children` are the ways to put a shortfall right, and only show when there is one.
pub view SheetCount(job: Job, children: view()) {
  live forecast = Forecast(job)
  live scale = max(job.issued, @forecast.needed)
  live tone = if job.is_open() and job.issued > 0 { some(@forecast.outlook()) } else { none }

  <section class="count panel" aria-label="Sheet count" data-outlook={@tone}>
    <div class="verdict">
      <div role="status"><Verdict job={job} forecast={@forecast}/></div>
      if job.is_open() and @forecast.outlook() == :short {
        <div class="row remedies">children()</div>
      }
    </div>
    <div class="balance">
      <Sum class="in-hand" parts={parts_in_hand(job)} total={job.issued} name="issued"/>
      <div class="bars" aria-hidden="true">
        <Bar parts={parts_in_hand(job)} scale={@scale}/>
        <Bar parts={parts_needed(job, @forecast)} scale={@scale}/>
        <span class="need-line" style.left="{percent(@forecast.needed, @scale)}%"></span>
      </div>
      <Sum
        class="needed"
        parts={parts_needed(job, @forecast)}
        total={@forecast.needed}
        name="needed"
      />
    </div>
  </section>
}

view Verdict(job: Job, forecast: Forecast) {
  if job.status == :canceled {
    <h2>"Canceled"</h2>
    <p>"No more work will be done on this job."</p>
  } else if job.status == :finished {
    <h2>"Sent to finishing"</h2>
    <p>"It went with {sheets(forecast.spare)} to spare."</p>
  } else if job.issued == 0 {
    <h2>"No paper yet"</h2>
    if make_up(job) is some(least) {
      <p>"With spoilage on each pass, it takes {sheets(least)}."</p>
    }
  } else if forecast.outlook() == :covered {
    <h2>"{sheets(forecast.spare)} to spare"</h2>
    <p>"That's after what the work still to come is expected to spoil."</p>
  } else {
    <h2>"{sheets(-forecast.spare)} short"</h2>
    if forecast.outlook() == :depends_on_sorting {
      <p>
        "Sorting may cover it. Saving every held sheet would leave {forecast.spare_if_all_saved.with_commas()} to spare."
      </p>
    } else if make_up(job) is some(least) {
      <p>"Making it up takes {sheets(least)} of new paper, put through every pass."</p>
    }
  }
}

view Sum(parts: List<Part>, total: Int, name: Str, ...p) {
  <p ...>
    for position, part in parts {
      if position > 0 { " + " }
      <span class="term">
        <i data-shade={part.shade}></i><b>{part.count.with_commas()}</b>" {part.label}"
      </span>
    }
    " = "
    <span class="term"><b>{total.with_commas()}</b>" {name}"</span>
  </p>
}

view Bar(parts: List<Part>, scale: Int) {
  <div class="bar">
    for part in parts if part.count > 0 {
      <span data-shade={part.shade} style.width="{percent(part.count, scale)}%"></span>
    }
  </div>
}

fn percent(count: Int, scale: Int) -> F64 { F64(count * 10_000 / scale) / 100.0 }

fn parts_in_hand(job: Job) -> List<Part> {
  [
    Part { label: "good", count: job.good(), shade: :good },
    Part { label: "held", count: job.held(), shade: :held },
    Part { label: "spoiled", count: job.spoiled(), shade: :spoiled },
  ]
}

fn parts_needed(job: Job, forecast: Forecast) -> List<Part> {
  var parts: List<Part> = [
    Part { label: "ordered", count: job.order, shade: :order },
    Part { label: "finishing", count: job.ticket.finishing, shade: :finishing },
  ]
  for pass, count in forecast.losses {
    if count > 0 {
      parts.push(Part { label: "for pass {pass + 1}", count, shade: :pass })
    }
  }

  parts
}
