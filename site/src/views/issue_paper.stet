import widgets/dialog
import ../pressroom
import ../rules/forecast { make_up }
import ../rules/job { Job }
import ../rules/operation { Operation }
import ../rules/ticket { Quantity }
import ./entry_form { Problem }
import ./previews { IssuePreview }

const usual_pile = 1200
const usual_lot = 50

type PileCount = Int where 1 <= it <= 50, "Enter from 1 to 50 piles."

pub view IssueDialog(id: Size, job: Job, on.close) {
  var count: Quantity? = suggested_count(job)
  var piles: PileCount? = min((suggested_count(job) else 1).ceil_div(usual_pile), 50)
  var problem: Text? = none
  live is_catching_up = job.piles.any(pile => not pile.is_white())

  fn submit() {
    (some(total), some(parts)) = (@count, @piles) else return
    if parts > total {
      @problem = "That's more piles than sheets."
      return
    }

    pressroom.record(id, even_issues(job.piles.size, total, parts)) catch conflict {
      @problem = conflict.refusal.message
      return
    }

    on.close()
  }

  <dialog.AlertDialog aria-label="Issue paper" on.close={on.close()}>
    <h2>"Issue paper"</h2>
    <p class="muted">
      if @is_catching_up {
        "New paper starts at pass 1, and a pass that's repeated for it needs another make-ready. "
      }
      "The sheets are shared evenly among the piles."
    </p>
    <form on.submit={submit()} on.input={@problem = none}>
      <div class="fields">
        <label>"Sheets" <input required inputmode="numeric" value={edit @count}/></label>
        <label>"Number of piles" <input required inputmode="numeric" value={edit @piles}/></label>
      </div>
      if @count is some(total) { <IssuePreview job={job} issued={total}/> }
      <Problem message={@problem}/>
      <footer>
        <button class="primary">"Issue it"</button>
        <button type="button" on.click={on.close()}>"Cancel"</button>
      </footer>
    </form>
  </dialog.AlertDialog>
}

// This is none if the job is already covered.
fn suggested_count(job: Job) -> Quantity? {
  Quantity.of((try make_up(job)).ceil_div(usual_lot) * usual_lot)
}

// The first piles get the odd sheets.
fn even_issues(first_pile: Size, total: Quantity, piles: PileCount) -> List<Operation> {
  List.filled_by(
    piles,
    index => Operation.issue(first_pile + index, (total - index).ceil_div(piles)),
  )
}
