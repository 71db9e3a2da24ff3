import icons { Icon }
import widgets/dialog
import ../draft { Draft, write_off_template }
import ../pressroom
import ../record { Line }
import ../rules/journal { Conflict, Journal }
import ../rules/operation { Operation }
import ../rules/pile { pile_name }
import ./entry_form { Problem }
import ./fields { Fields, WordsField }

// This draws nothing for a line that can't be corrected.
pub view CorrectButton(line: Line, on.click) {
  entry = pressroom.journal.entries.get(line.entry) else return

  if not line.is_superseded and entry.original.can_be_corrected() {
    <button
      class="small ghost icon correct"
      aria-label="Correct entry {line.number}"
      data-tip="Correct this entry"
      on.click={on.click()}
    >
      <Icon name={icons.pencil}/>
    </button>
  }
}

pub view CorrectionDialog(line: Line, on.close) {
  var entry = pressroom.journal.entries[line.entry]
  var draft = Draft.of(@entry.last_said()) else Draft {}
  var reason = ""
  var problem: Text? = none
  live is_struck = @entry.standing() is none
  live has_figures = Draft.of(@entry.original) is not none
  live template = match @entry.original {
    :write_off(pile, _, _) | :feeder_write_off(pile, _, _, _) =>
      write_off_template(pile, line.feeder)
    else => @entry.original
  }

  fn correct_to(operation: Operation?) {
    pressroom.correct(line.entry, @entry, operation, @reason.trim()) catch conflict {
      @problem = explain(conflict, line.entry)
      return
    }

    on.close()
  }

  fn submit() {
    if not @has_figures and not @is_struck {
      correct_to(none)
    } else if @draft.fill_in(@template) is some(operation) {
      correct_to(operation)
    } else {
      @problem = "Fill in every field."
    }
  }

  <dialog.AlertDialog aria-label="Correct an entry" on.close={on.close()}>
    <h2>"Correct entry {line.number}"</h2>
    <p class="muted">"“{line.text}” will stay on the record, with a line through it."</p>
    <form on.submit={submit()} on.input={@problem = none}>
      <Fields template={@template} tolerances={line.tolerances} draft={edit @draft}/>
      <div class="fields"><WordsField label="Reason" words={edit @reason}/></div>
      <Problem message={@problem}/>
      <footer>
        if @is_struck {
          <button class="primary">"Restore the entry"</button>
        } else if @has_figures {
          <button class="primary">"Record the correction"</button>
          <button type="button" on.click={correct_to(none)}>"Strike it out"</button>
        } else {
          <button class="primary">"Strike it out"</button>
        }
        <button type="button" on.click={on.close()}>"Cancel"</button>
      </footer>
    </form>
  </dialog.AlertDialog>
}

fn explain(conflict: Conflict, corrected: Size) -> Text {
  if conflict.entry == corrected { return conflict.refusal.message }
  journal = pressroom.journal
  job = journal.entries[conflict.entry].job
  place = if job == journal.entries[corrected].job {
    ""
  } else {
    " of {journal.tickets[job].title}"
  }

  is_late_fault = journal.entries[corrected].original is :pull(_, _)
    and journal.entries[conflict.entry].standing() is some(:begin(_) | :load(_))
    and conflict.refusal is :no_pile_ready | :not_sorted
  advice = if is_late_fault and not pressroom.shop.jobs[job].is_open() {
    "The job is closed, so add a note instead."
  } else if is_late_fault {
    hold = "If the pile has gone through again, use Hold sheets on it instead."
    if pressroom.shop.jobs[job].feeder() is some(fed) and relied_on(journal, conflict.entry, fed) {
      "{hold} Pile {pile_name(fed)} is in the feeder, so stop the pile or run it out first."
    } else {
      hold
    }
  } else {
    "Correct that entry first, or add a note."
  }

  "Then entry {journal.number_of(conflict.entry)}{place} couldn't have happened. "
    + "{conflict.refusal.message} {advice}"
}

// Whether the entry loaded this pile, or began a pass that it was ready for.
fn relied_on(journal: Journal, position: Size, index: Size) -> Bool {
  entry = journal.entries[position]
  match entry.standing() {
    some(:load(loaded)) => loaded == index
    some(:begin(pass)) => {
      shop = journal.shop_before(position) catch _ {
        panic("only a journal that replays is ever kept")
      }

      shop.jobs[entry.job].piles.get(index) is some(pile)
        and pile.awaits(pass)
        and pile.is_ready(entry.at)
    }
    else => false
  }
}
