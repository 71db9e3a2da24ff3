// The form for a new job's ticket, or for rewriting one that has no entries yet.
import icons { Icon }
import router
import widgets/dialog
import ../pressroom
import ../rules/ink { Ink }
import ../rules/pile { Sheets }
import ../rules/ticket { Pass, Quantity, Ticket, Turn, max_passes }
import ../wording { job_number }
import ./entry_form { Problem }

const blank = Ticket {
  title: "",
  order: 1000,
  finishing: 30,
  passes: [Pass { side: :front, ink: :black }],
}

pub view TicketDialog(id: Size? = none, start: Ticket = blank, on.close) {
  var seen = start
  var ticket = start
  var order: Quantity? = start.order
  var finishing: Sheets? = start.finishing
  var problem: Text? = none
  live heading = if id is none { "Write a job ticket" } else { "Rewrite the ticket" }

  fn submit() {
    typed = Ticket {
      ..@ticket,
      title: @ticket.title.trim(),
      order: @order else return,
      finishing: @finishing else return,
    }

    @problem = problem_with(typed)
    if @problem is not none { return }
    if id is some(job) {
      pressroom.rewrite_ticket(job, @seen, typed) catch refusal { @problem = refusal.message }
    } else {
      router.push("/?job={job_number(pressroom.add_job(typed))}")
    }

    if @problem is none { on.close() }
  }

  <dialog.AlertDialog class="roomy" aria-label={@heading} on.close={on.close()}>
    <h2>{@heading}</h2>
    <form on.submit={submit()} on.input={@problem = none}>
      <div class="fields pairs">
        <label class="whole-row">
          "Title" <input required maxlength="80" value={edit @ticket.title}/>
        </label>
        <label>"Customer" <input maxlength="80" value={edit @ticket.customer}/></label>
        <label>"Stock" <input maxlength="80" value={edit @ticket.stock}/></label>
        <label>"Sheets ordered" <input required inputmode="numeric" value={edit @order}/></label>
        <label>
          "Extra for finishing" <input required inputmode="numeric" value={edit @finishing}/>
        </label>
      </div>
      <PassList passes={edit @ticket.passes}/>
      if @ticket.passes.any(pass => pass.side == :back) {
        <label>
          "To print the back"
          <select value={edit @ticket.turn}>
            for turn in Turn.all { <option value={turn.name}>{turn.label}</option> }
          </select>
        </label>
      }
      <Problem message={@problem}/>
      <footer>
        <button class="primary">"Save the ticket"</button>
        <button type="button" on.click={on.close()}>"Cancel"</button>
      </footer>
    </form>
  </dialog.AlertDialog>
}

fn problem_with(ticket: Ticket) -> Text? {
  if ticket.title.is_blank() { return "Give the job a title." }
  doubled = try ticket.passes.find_where(pass => pass.second_ink == pass.ink)
  "Pass {doubled + 1} has the same ink twice."
}

view PassList(edit passes: List<Pass>) {
  <div class="passes">
    for index, _ in @passes key index {
      name = "Pass {index + 1}"
      <div class="pass">
        <b>{name}</b>
        <select aria-label="{name} side" value={edit @passes[index].side}>
          <option value="front">"Front"</option>
          <option value="back">"Back"</option>
        </select>
        <select aria-label="{name} ink" value={edit @passes[index].ink}><InkOptions/></select>
        <select aria-label="{name} second ink" value={edit @passes[index].second_ink}>
          <option value="">"No second ink"</option>
          <InkOptions/>
        </select>
        <button
          type="button"
          class="ghost icon"
          aria-label="Remove pass {index + 1}"
          disabled={@passes.size == 1}
          on.click={_ = @passes.remove(index)}
        >
          <Icon name={icons.x}/>
        </button>
      </div>
    }
    <button
      type="button"
      class="small"
      disabled={@passes.size == max_passes}
      on.click={@passes.push(Pass { side: :back, ink: :black })}
    >
      "Add a pass"
    </button>
  </div>
}

view InkOptions() {
  for ink in Ink.all { <option value={ink.name}>{ink.label}</option> }
}
