import ../rules/job { Job }
import ../wording { job_number }
import ./count { SheetCount }
import ./piles { Piles }

pub view JobScreen(id: Size, job: Job) {
  live details = ["No. {job_number(id)}", job.ticket.customer, job.ticket.stock]

  <title>"{job.ticket.title} · Press Pass and Drying Record"</title>
  <header>
    <hgroup>
      <h1>{job.ticket.title}</h1>
      <p>{@details.filter(detail => not detail.is_empty()).join(" · ")}</p>
    </hgroup>
  </header>
  <SheetCount job={job}/>
  <Piles id={id} job={job}/>
}
