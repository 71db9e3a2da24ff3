import icons { Icon }
import widgets/dialog
import ../advice { Attempt, both_label, explain }
import ../draft { Draft, write_off_template }
import ../pressroom
import ../record { Line }
import ../rules/counter_pair { counter_partner }
import ../rules/journal { Correction }
import ../rules/operation { Operation }
import ./entry_form { Problem }
import ./fields { Fields, WordsField }

// This draws nothing for a line that can't be corrected.
pub view CorrectButton(line: Line, on.click) {
  entry = pressroom.journal.entries.get(line.entry) else return

  if not line.is_superseded and entry.original.can_be_corrected() {
    <button
      class="small ghost icon correct"
      aria-label="Correct entry {line.number}"
      data-tip="Correct this entry"
      on.click={on.click()}
    >
      <Icon name={icons.pencil}/>
    </button>
  }
}

pub view CorrectionDialog(line: Line, on.close) {
  var entry = pressroom.journal.entries[line.entry]
  var draft = Draft.of(@entry.last_said()) else Draft {}
  var reason = ""
  var is_both = false
  var problem: Text? = none
  live partner = counter_partner(pressroom.journal.entries, line.entry)
  live is_struck = @entry.standing() is none
  live has_figures = Draft.of(@entry.original) is not none
  live template = match @entry.original {
    :write_off(pile, _, _) | :feeder_write_off(pile, _, _, _) =>
      write_off_template(pile, line.feeder)
    else => @entry.original
  }

  fn correct_to(operation: Operation?) {
    // Striking out is always for the one entry.
    (why, with_partner) = (@reason.trim(), @is_both and operation is not none)
    pressroom.correct(line.entry, @entry, operation, why, with_partner) catch conflict {
      correction = Correction { at: pressroom.now, reason: why, operation }
      attempt = Attempt { entry: line.entry, correction, is_both: with_partner }
      @problem = explain(pressroom.journal, pressroom.shop, attempt, conflict)
      return
    }

    on.close()
  }

  fn submit() {
    if not @has_figures and not @is_struck {
      correct_to(none)
    } else if @draft.fill_in(@template) is some(operation) {
      correct_to(operation)
    } else {
      @problem = "Fill in every field."
    }
  }

  <dialog.AlertDialog aria-label="Correct an entry" on.close={on.close()}>
    <h2>"Correct entry {line.number}"</h2>
    <p class="muted">"“{line.text}” will stay on the record, with a line through it."</p>
    <form on.submit={submit()} on.input={@problem = none}>
      <Fields template={@template} tolerances={line.tolerances} draft={edit @draft}/>
      if @partner is some(other) {
        <div>
          <label><input type="checkbox" checked={edit @is_both}/>{both_label}</label>
          <small class="muted">
            if @template is :pull(_, _) { "The stop" } else { "The last pull" }
            ", entry {pressroom.journal.number_of(other)}, has the same counter."
          </small>
        </div>
      }
      <div class="fields"><WordsField label="Reason" words={edit @reason}/></div>
      <Problem message={@problem}/>
      <footer>
        if @is_struck {
          <button class="primary">"Restore the entry"</button>
        } else if @has_figures {
          <button class="primary">"Record the correction"</button>
          <button type="button" on.click={correct_to(none)}>"Strike it out"</button>
        } else {
          <button class="primary">"Strike it out"</button>
        }
        <button type="button" on.click={on.close()}>"Cancel"</button>
      </footer>
    </form>
  </dialog.AlertDialog>
}
