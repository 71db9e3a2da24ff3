import widgets/tabs
import ../pressroom
import ../record { record_of }
import ../rules/job { Job }
import ../wording { job_number }
import ./count { SheetCount }
import ./docket { Docket }
import ./job_record { JobRecord }
import ./piles { Piles }

table Section | label: Str {
  docket      | "Docket and piles"
  record      | "Job record"
}

pub view JobScreen(id: Size, job: Job) {
  var section = Section.docket
  live details = ["No. {job_number(id)}", job.ticket.customer, job.ticket.stock]
  live lines = record_of(pressroom.journal, id)

  <title>"{job.ticket.title} · Press Pass and Drying Record"</title>
  <header>
    <hgroup>
      <h1>{job.ticket.title}</h1>
      <p>{@details.filter(detail => not detail.is_empty()).join(" · ")}</p>
    </hgroup>
  </header>
  <SheetCount job={job}/>
  <div class="toolbar">
    <tabs.Tabs
      id="section"
      aria-label="Parts of the job"
      items={Section.all}
      selected={@section}
      on.select={@section = value}
    >
      view label(item) { {item.label} }
    </tabs.Tabs>
  </div>
  <tabs.Panel id="section">
    match @section {
      :docket => <div class="bench">
        <Docket id={id} job={job} lines={@lines}/>
        <Piles id={id} job={job}/>
      </div>
      :record => <JobRecord id={id} job={job} lines={@lines}/>
    }
  </tabs.Panel>
}
