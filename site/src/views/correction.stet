import icons { Icon }
import widgets/dialog
import ../advice { both_label, explain }
import ../draft { Draft, write_off_template }
import ../pressroom
import ../record { Line }
import ../rules/counter_pair { counter_partner }
import ../rules/journal { Amendment, Correction }
import ../rules/operation { Operation }
import ./entry_form { Problem }
import ./fields { Fields, WordsField }

// This draws nothing for a line that can't be corrected.
pub view CorrectButton(line: Line, on.click) {
  entry = pressroom.journal.entries.get(line.entry) else return

  if not line.is_superseded and entry.original.can_be_corrected() {
    <button
      class="small ghost icon correct"
      aria-label="Correct entry {line.number}"
      data-tip="Correct this entry"
      on.click={on.click()}
    >
      <Icon name={icons.pencil}/>
    </button>
  }
}

pub view CorrectionDialog(line: Line, on.close) {
  var entry = pressroom.journal.entries[line.entry]
  var draft = Draft.of(@entry.last_said()) else Draft {}
  var reason = ""
  var is_both_ticked = false
  var problem: Text? = none
  live partner = counter_partner(pressroom.journal.entries, line.entry)
  live is_struck = @entry.standing() is none
  live has_figures = Draft.of(@entry.original) is not none
  live template = match @entry.original {
    :write_off(pile, _, _) | :feeder_write_off(pile, _, _, _) =>
      write_off_template(pile, line.feeder)
    else => @entry.original
  }

  fn correct_to(operation: Operation?) {
    amendment = Amendment {
      entry: line.entry,
      correction: Correction { at: pressroom.read_clock(), reason: @reason.trim(), operation },
      // Striking out is always for the one entry.
      scope: if @is_both_ticked and operation is not none { :both_counters } else { :one_entry },
    }

    pressroom.correct(amendment, @entry) catch conflict {
      @problem = explain(pressroom.journal, pressroom.shop, amendment, conflict)
      return
    }

    on.close()
  }

  fn submit() {
    if not @has_figures and not @is_struck {
      correct_to(none)
    } else if @draft.fill_in(@template) is some(operation) {
      correct_to(operation)
    } else {
      @problem = "Fill in every field."
    }
  }

  <dialog.AlertDialog aria-label="Correct an entry" on.close={on.close()}>
    <h2>"Correct entry {line.number}"</h2>
    <p class="muted">"“{line.text}” will stay on the record, with a line through it."</p>
    <form on.submit={submit()} on.input={@problem = none}>
      <Fields template={@template} tolerances={line.tolerances} draft={edit @draft}/>
      if @partner is some(other) {
        <div>
          <label><input type="checkbox" checked={edit @is_both_ticked}/>{both_label}</label>
          <small class="muted">
            if @template is :pull(_, _) { "The stop" } else { "The last pull" }
            ", entry {pressroom.journal.number_of(other)}, has the same counter."
          </small>
        </div>
      }
      <div class="fields"><WordsField label="Reason" words={edit @reason}/></div>
      <Problem message={@problem}/>
      <footer>
        if @is_struck {
          <button class="primary">"Restore the entry"</button>
        } else if @has_figures {
          <button class="primary">"Record the correction"</button>
          <button type="button" on.click={correct_to(none)}>"Strike it out"</button>
        } else {
          <button class="primary">"Strike it out"</button>
        }
        <button type="button" on.click={on.close()}>"Cancel"</button>
      </footer>
    </form>
  </dialog.AlertDialog>
}
