// The dialogs that are about a job as a whole.
import ../draft { Draft }
import ../rules/forecast { Forecast }
import ../rules/job { Job }
import ../rules/ticket { Quantity }
import ../wording { sheets }
import ./entry_form { EntryDialog }
import ./issue_paper { IssueDialog }
import ./ticket_form { TicketDialog }
import ./tolerances { TolerancesDialog }

pub type Topic = ticket | paper | tolerances | order | cancel

pub view JobDialog(id: Size, job: Job, topic: Topic, on.close) {
  live deliverable = max(0, job.order + Forecast(job).spare)

  match topic {
    :ticket => <TicketDialog id={id} start={job.ticket} on.close={on.close()}/>
    :paper => <IssueDialog id={id} job={job} on.close={on.close()}/>
    :tolerances => <TolerancesDialog id={id} current={job.tolerances} on.close={on.close()}/>
    :order => <EntryDialog
      id={id}
      template={:change_order(1, "")}
      title="Agree another quantity"
      button="Record the agreement"
      start={Draft { order: Quantity.of(min(job.order, @deliverable)) }}
      on.close={on.close()}
    >
      "The order is for {sheets(job.order)}. The good sheets in hand are expected to yield {@deliverable.with_commas()}."
    </EntryDialog>
    :cancel => <EntryDialog
      id={id}
      template={:cancel}
      title="Call off this job?"
      button="Call it off"
      on.close={on.close()}
    >
      "Its record is kept. To reopen it, strike out this entry there."
    </EntryDialog>
  }
}
