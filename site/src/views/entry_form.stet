// Forms and buttons that put an operation on a job's record.
import widgets/dialog
import widgets/toasts
import ../draft { Draft }
import ../pressroom
import ../rules/operation { Operation }
import ../rules/pile { pile_name }
import ./fields { Fields }
import ./return_preview { ReturnPreview }
import ./stop_preview { StopPreview }

// This is for a button, which has no form to show a refusal in.
pub fn record_at_once(id: Size, operation: Operation) {
  pressroom.record(id, [operation]) catch conflict {
    toasts.show(conflict.refusal.message, kind: :error)
  }
}

// `children` go beside the button that sends the form.
pub view EntryForm(
  id: Size,
  template: Operation,
  button: Str,
  start: Draft = Draft {},
  on.recorded,
  children: view(),
) {
  var draft = start
  var problem: Text? = none

  // Returns whether the entry was recorded.
  fn submit() -> Bool {
    operation = @draft.fill_in(template) else {
      @problem = "Fill in every field."
      return false
    }

    pressroom.record(id, [operation]) catch conflict {
      @problem = conflict.refusal.message
      return false
    }

    (@draft, @problem) = (start, none)
    on.recorded()
    true
  }

  // Without the reset, the browser would mark the emptied fields as left out.
  <form on.submit={if submit() { form.reset() }} on.input={@problem = none}>
    <Fields
      template={template}
      tolerances={pressroom.shop.jobs[id].tolerances}
      draft={edit @draft}
    />
    if pressroom.shop.jobs[id].pile_put_back_by(template) is some(pile) {
      <p class="alert warning">
        "Pile {pile_name(pile)} will leave the feeder as unprinted, with no timer. If you've started it, run it out or stop it first."
      </p>
    }
    if template is :stop(pile, rest, _, _, _) {
      <StopPreview job={pressroom.shop.jobs[id]} pile={pile} rest={rest} draft={@draft}/>
    }
    if template is :return_to_stock(pile, _) {
      <ReturnPreview job={pressroom.shop.jobs[id]} pile={pile} count={@draft.returned}/>
    }
    <Problem message={@problem}/>
    <footer><button class="primary">{button}</button>children()</footer>
  </form>
}

pub view EntryDialog(
  id: Size,
  template: Operation,
  title: Str,
  button: Str,
  start: Draft = Draft {},
  on.close,
  children: view(),
) {
  <dialog.AlertDialog aria-label={title} on.close={on.close()}>
    <h2>{title}</h2>
    <p class="muted">children()</p>
    <EntryForm id={id} template={template} button={button} start={start} on.recorded={on.close()}>
      <button type="button" on.click={on.close()}>"Cancel"</button>
    </EntryForm>
  </dialog.AlertDialog>
}

pub view Problem(message: Text?) {
  if message is some(text) { <p class="alert danger" role="alert">{text}</p> }
}
