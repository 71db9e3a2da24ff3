// Forms and buttons that put an operation on a job's record.
import widgets/dialog
import widgets/toasts
import ../draft { Draft }
import ../pressroom
import ../rules/operation { Operation }
import ./fields { Fields }

// This is for a button, which has no form to show a refusal in.
pub fn record_at_once(id: Size, operation: Operation) {
  pressroom.record(id, [operation]) catch conflict {
    toasts.show(conflict.refusal.message, kind: :error)
  }
}

// `preview` goes under the fields, and says what the entry would do as it's been typed so far.
// `children` go beside the button that sends the form.
pub view EntryForm(
  id: Size,
  template: Operation,
  button: Str,
  start: Draft = Draft {},
  on.recorded,
  preview: view(Draft),
  children: view(),
) {
  var draft = start
  var problem: Text? = none

  // Returns whether the entry was recorded.
  fn submit() -> Bool {
    operation = @draft.fill_in(template) else {
      @problem = "Fill in every field."
      return false
    }

    pressroom.record(id, [operation]) catch conflict {
      @problem = conflict.refusal.message
      return false
    }

    (@draft, @problem) = (start, none)
    on.recorded()
    true
  }

  // Without the reset, the browser would mark the emptied fields as left out.
  <form on.submit={if submit() { form.reset() }} on.input={@problem = none}>
    <Fields
      template={template}
      tolerances={pressroom.shop.jobs[id].tolerances}
      draft={edit @draft}
    />
    preview(@draft)
    <Problem message={@problem}/>
    <footer><button class="primary">{button}</button>children()</footer>
  </form>
}

pub view EntryDialog(
  id: Size,
  template: Operation,
  title: Str,
  button: Str,
  start: Draft = Draft {},
  on.close,
  preview: view(Draft),
  children: view(),
) {
  <dialog.AlertDialog aria-label={title} on.close={on.close()}>
    <h2>{title}</h2>
    <p class="muted">children()</p>
    <EntryForm
      id={id}
      template={template}
      button={button}
      start={start}
      preview={preview}
      on.recorded={on.close()}
    >
      <button type="button" on.click={on.close()}>"Cancel"</button>
    </EntryForm>
  </dialog.AlertDialog>
}

pub view Problem(message: Text?) {
  if message is some(text) { <p class="alert danger" role="alert">{text}</p> }
}
