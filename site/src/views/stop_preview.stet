// What a stop would leave, for the figures that have been typed so far.
import ../draft { Draft }
import ../pressroom
import ../rules/forecast { cost_of_stop }
import ../rules/job { Job }
import ../rules/pile { pile_name }
import ../wording { sheets }

pub view StopPreview(job: Job, pile: Size, rest: Size, draft: Draft) {
  live cost = match (draft.counter, draft.jammed) {
    (some(counter), some(jammed)) => cost_of_stop(job, counter, jammed, pressroom.now)
    else => none
  }

  <div class="stack" role="status">
    if @cost is some(cost) {
      outcome = "After a wash-up, if any closing pull passes, the job would"
      <p>
        "Good sheets: {cost.printed.with_commas()} in pile {pile_name(pile)}, "
        "and {cost.rest.with_commas()} in pile {pile_name(rest)}."
      </p>
      if cost.spare >= 0 {
        <p class="alert success">"{outcome} have {sheets(cost.spare)} to spare."</p>
      } else {
        <p class="alert warning">"{outcome} be {sheets(-cost.spare)} short."</p>
      }
    } else {
      <p class="muted">
        "Enter a counter between the last pull and the end of the pile to see what stopping costs."
      </p>
    }
  </div>
}
