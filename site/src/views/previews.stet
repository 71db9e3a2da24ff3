// What a form says its entry would do, before it's recorded.
import ../pressroom
import ../rules/forecast { cost_of_stop, spare_after_return, spare_with }
import ../rules/job { Job }
import ../rules/operation { Operation }
import ../rules/pile { Sheets, pile_name }
import ../wording { sheets }

pub view IssuePreview(job: Job, issued: Int) {
  <SpareOrShort
    spare={spare_with(job, issued)}
    if_spare="That leaves"
    if_short="That still leaves the job"
  />
}

pub view StopPreview(job: Job, pile: Size, counter: Sheets?, jammed: Sheets?) {
  live cost = match (counter, jammed) {
    (some(read), some(lost)) => cost_of_stop(job, read, lost, pressroom.now)
    else => none
  }

  <div class="stack" role="status">
    if @cost is some(cost) {
      outcome = "After a wash-up, if any closing pull passes, the job would"
      <p>
        "Good sheets: {cost.printed.with_commas()} in pile {pile_name(pile)}, "
        "and {cost.rest.with_commas()} in pile {pile_name(job.piles.size)}."
      </p>
      <SpareOrShort spare={cost.spare} if_spare="{outcome} have" if_short="{outcome} be"/>
    } else {
      <p class="muted">
        "Enter a counter between the last pull and the end of the pile to see what stopping costs."
      </p>
    }
  </div>
}

pub view ReturnPreview(job: Job, pile: Size, returned: Sheets?) {
  live spare = if returned is some(count) {
    spare_after_return(job, pile, count, pressroom.now)
  } else {
    none
  }

  <div role="status">
    if @spare is some(spare) {
      <SpareOrShort spare={spare} if_spare="The job would have" if_short="The job would be"/>
    } else {
      <p class="muted">
        "Enter from 1 sheet up to the pile's good ones to see what the job would have left."
      </p>
    }
  </div>
}

// A load, or a wash-up before the pass is done, may put back the pile that's in the feeder.
pub view PutBackWarning(job: Job, operation: Operation) {
  if job.pile_put_back_by(operation) is some(pile) {
    <p class="alert warning">
      "Pile {pile_name(pile)} will leave the feeder as unprinted, with no timer. If you've started it, run it out or stop it first."
    </p>
  }
}

// `spare` is negative if the job would be short. The other two are how each sentence begins.
view SpareOrShort(spare: Int, if_spare: Str, if_short: Str) {
  if spare >= 0 {
    <p class="alert success">"{if_spare} {sheets(spare)} to spare."</p>
  } else {
    <p class="alert warning">"{if_short} {sheets(-spare)} short."</p>
  }
}
