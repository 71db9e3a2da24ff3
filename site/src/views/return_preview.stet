// What a return to stock would leave, for the number that has been typed so far.
import ../pressroom
import ../rules/forecast { spare_after_return }
import ../rules/job { Job }
import ../rules/pile { Sheets }
import ../wording { sheets }

pub view ReturnPreview(job: Job, pile: Size, count: Sheets?) {
  live spare = if count is some(it) {
    spare_after_return(job, pile, it, pressroom.now)
  } else {
    none
  }

  <div role="status">
    match @spare {
      some(left) if left >= 0 => <p class="alert success">
        "The job would have {sheets(left)} to spare."
      </p>
      some(left) => <p class="alert warning">"The job would be {sheets(-left)} short."</p>
      none => <p class="muted">
        "Enter from 1 sheet up to the pile's good ones to see what the job would have left."
      </p>
    }
  </div>
}
