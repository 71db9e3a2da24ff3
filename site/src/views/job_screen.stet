import icons { Icon }
import widgets/menus
import widgets/tabs
import ../pressroom
import ../record { Line, record_of }
import ../rules/job { Job }
import ../wording { job_number }
import ./correction { CorrectionDialog }
import ./count { SheetCount }
import ./docket { Docket }
import ./job_dialogs { JobDialog, Topic }
import ./job_record { JobRecord }
import ./piles { Piles }
import ./route { Route }

table Section | label: Str {
  docket      | "Docket and piles"
  record      | "Job record"
}

pub view JobScreen(id: Size, job: Job) {
  var section = Section.docket
  var topic: Topic? = none
  var correcting: Line? = none
  live details = ["No. {job_number(id)}", job.ticket.customer, job.ticket.stock]
  live lines = record_of(pressroom.journal, id)

  <title>"{job.ticket.title} · Press Pass and Drying Record"</title>
  <header>
    <hgroup>
      <h1>{job.ticket.title}</h1>
      <p>{@details.filter(detail => not detail.is_empty()).join(" · ")}</p>
    </hgroup>
    <Route job={job}/>
  </header>
  <SheetCount job={job}>
    if job.issued == 0 {
      <button class="small primary" on.click={@topic = :paper}>"Issue the paper"</button>
    } else {
      <button class="small primary" on.click={@topic = :paper}>"Make it up"</button>
      <button class="small" on.click={@topic = :order}>"Deliver short"</button>
    }
  </SheetCount>
  <div class="toolbar">
    <tabs.Tabs
      id="section"
      aria-label="Parts of the job"
      items={Section.all}
      selected={@section}
      on.select={@section = value}
    >
      view label(item) { {item.label} }
    </tabs.Tabs>
    if job.is_open() {
      <JobButtons has_entries={not @lines.is_empty()} on.choose={@topic = value}/>
    }
  </div>
  <tabs.Panel id="section">
    // The docket is only hidden, so that its form keeps what's been typed.
    <div class="bench" hidden={@section != :docket}>
      <Docket id={id} job={job} lines={@lines} on.correct={@correcting = value}/>
      <Piles id={id} job={job}/>
    </div>
    if @section == :record {
      <JobRecord id={id} job={job} lines={@lines} on.correct={@correcting = value}/>
    }
  </tabs.Panel>
  if @correcting is some(line) {
    <CorrectionDialog key={line.number} line={line} on.close={@correcting = none}/>
  }
  if @topic is some(topic) {
    <JobDialog id={id} job={job} topic={topic} on.close={@topic = none}/>
  }
}

view JobButtons(has_entries: Bool, on.choose: Topic) {
  if not has_entries {
    <button class="small ghost" on.click={on.choose(:ticket)}>
      <Icon name={icons.pencil}/>"Edit the ticket"
    </button>
  }
  <button class="small ghost" on.click={on.choose(:paper)}>
    <Icon name={icons.layers}/>"Issue paper"
  </button>
  <button class="small ghost" on.click={on.choose(:tolerances)}>
    <Icon name={icons.sliders_horizontal}/>"Tolerances"
  </button>
  <menus.Menu class="small ghost icon" aria-label="More for this job">
    view label() { <Icon name={icons.ellipsis}/> }
    <menus.MenuItem on.click={on.choose(:order)}>"Change the order"</menus.MenuItem>
    <menus.MenuItem on.click={on.choose(:cancel)}>"Call off the job"</menus.MenuItem>
  </menus.Menu>
}
