// The docket's last two steps.
import icons { Icon }
import ../draft { Draft }
import ../pressroom
import ../rules/job { Job }
import ../rules/operation { Operation }
import ../rules/pile { pile_name }
import ../rules/readings { Sample, on_target }
import ../rules/run { Run }
import ../wording { countdown, sheets }
import ./entry_form { EntryDialog, EntryForm }
import ./previews { PutBackWarning, StopPreview }
import ./setup { PileChoice }

const wash_up = Operation.wash_up(false, false)

pub view PrintingStep(id: Size, job: Job, run: Run) {
  live sample = Sample { register: 0, inks: on_target(job.ticket.passes[run.pass].inks()) }

  if run.feeder is some(pile) {
    <Feeder key={pile} id={id} job={job} run={run} index={pile} sample={@sample}/>
  } else {
    <PileChoice id={id} job={job} pass={run.pass}/>
    if job.unchecked() > 0 {
      <p class="alert warning">
        "No pull has judged the last {sheets(job.unchecked())}. The pass can't end without one, so take a sheet from the top of the delivery."
      </p>
      <EntryForm id={id} template={:pull(none, @sample)} button="Record the pull"/>
    }
  }
}

view Feeder(id: Size, job: Job, run: Run, index: Size, sample: Sample) {
  var has_run_out = false
  var is_stopping = false
  live pile = job.piles[index]
  live name = pile_name(index)
  live total = @pile.counter + @pile.unprinted

  if @pile.counter == 0 {
    <p class="alert">
      "Zero the counter before you print pile {@name}, and after the make-ready if it had one."
    </p>
  }
  <div class="feeder">
    <p>
      <b>"Pile {@name}"</b>
      " · counter last read {@pile.counter.with_commas()} of {@total.with_commas()}"
    </p>
    if job.pull_due_at() is some(due) {
      <PullTimer left={due - pressroom.now} has_fault={run.has_fault}/>
    }
    <progress aria-label="Printed" max={max(@total, 1)} value={@pile.counter}></progress>
  </div>
  <EntryForm id={id} template={:pull(0, sample)} button="Record the pull">
    <button type="button" on.click={@has_run_out = true}>"Pile {@name} has run out"</button>
    <button type="button" on.click={@is_stopping = true}>"Stop pile {@name}"</button>
  </EntryForm>
  if @has_run_out {
    <EntryDialog
      id={id}
      template={:run_out(index, 0)}
      title="Pile {@name} is printed"
      button="Start its timer"
      start={Draft { jammed: 0 }}
      on.close={@has_run_out = false}
    >
      "The last {sheets(@pile.unprinted)} will count as printed, apart from any that jammed. "
      "The pile then dries for {job.tolerances.drying} min."
    </EntryDialog>
  }
  if @is_stopping {
    <EntryDialog
      id={id}
      template={:stop(index, job.piles.size, 0, 0, "")}
      title="Stop pile {@name} partway"
      button="Record the stop"
      start={Draft { jammed: 0 }}
      on.close={@is_stopping = false}
    >
      "The sheets up to the counter stay as pile {@name}, and dry for {job.tolerances.drying} min. "
      "The rest become pile {pile_name(job.piles.size)}, apart from any that jammed."
      view preview(draft) {
        <StopPreview job={job} pile={index} counter={draft.counter} jammed={draft.jammed}/>
      }
    </EntryDialog>
  }
}

view PullTimer(left: Duration, has_fault: Bool) {
  <p class="pull-timer" class.due={left <= 0s}>
    <Icon name={icons.timer}/>
    if has_fault {
      "Fix the fault, and pull again now"
    } else if left > 0s {
      "Next pull in {countdown(left)}"
    } else if left > -1m {
      "A pull is due now"
    } else {
      "A pull is {(-left / 1m).with_commas()} min overdue"
    }
  </p>
}

pub view WashUpStep(id: Size) {
  <p>
    "Tick the units that you're washing. An ink that's left in saves a wash if the next pass uses it."
  </p>
  <EntryForm id={id} template={wash_up} button="End the pass"/>
}

// This lets the operator free the press while some piles still wait for the pass.
pub view BreakOff(id: Size, job: Job) {
  var is_asking = false

  <button class="small" on.click={@is_asking = true}>"Wash up early"</button>
  if @is_asking {
    <EntryDialog
      id={id}
      template={wash_up}
      title="End this pass early?"
      button="End the pass"
      on.close={@is_asking = false}
    >
      "Piles that haven't been printed will need another make-ready."
      view preview(_) { <PutBackWarning job={job} operation={wash_up}/> }
    </EntryDialog>
  }
}
