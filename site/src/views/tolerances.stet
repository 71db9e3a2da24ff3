import widgets/dialog
import ../pressroom
import ../rules/ink { Density }
import ../rules/pile { Sheets }
import ../rules/readings { Millimeters, Minutes, Tolerances, WastePercent }
import ./entry_form { Problem }

pub view TolerancesDialog(id: Size, current: Tolerances, on.close) {
  var seen = current
  var problem: Text? = none
  var register: Millimeters? = current.register
  var density: Density? = current.density
  var pull_every: Minutes? = current.pull_every
  var drying: Minutes? = current.drying
  var drying_after_smear: Minutes? = current.drying_after_smear
  var make_ready: Sheets? = current.make_ready
  var running_waste: WastePercent? = current.running_waste

  fn typed() -> Tolerances? {
    Tolerances {
      register: try @register,
      density: try @density,
      pull_every: try @pull_every,
      drying: try @drying,
      drying_after_smear: try @drying_after_smear,
      make_ready: try @make_ready,
      running_waste: try @running_waste,
    }
  }

  fn submit() {
    tolerances = typed() else return
    if tolerances != @seen {
      pressroom.adjust(id, @seen, tolerances) catch refusal {
        @problem = refusal.message
        return
      }
    }

    on.close()
  }

  <dialog.AlertDialog aria-label="Tolerances for this job" on.close={on.close()}>
    <h2>"Tolerances for this job"</h2>
    <p class="muted">
      "A change goes on the record. It leaves earlier readings, and timers that are running, as they are."
    </p>
    <form on.submit={submit()}>
      <div class="fields pairs">
        <label>
          "Register, up to mm" <input required inputmode="decimal" value={edit @register}/>
        </label>
        <label>
          "Density, either way" <input required inputmode="decimal" value={edit @density}/>
        </label>
        <label>"Drying, minutes" <input required inputmode="numeric" value={edit @drying}/></label>
        <label>
          "After a smear, minutes"
          <input required inputmode="numeric" value={edit @drying_after_smear}/>
        </label>
        <label>
          "Make-ready, sheets a pass" <input required inputmode="numeric" value={edit @make_ready}/>
        </label>
        <label>
          "Running waste, % a pass"
          <input required inputmode="decimal" value={edit @running_waste}/>
        </label>
        <label>
          "Minutes between pulls" <input required inputmode="numeric" value={edit @pull_every}/>
        </label>
      </div>
      <Problem message={@problem}/>
      <footer>
        <button class="primary">"Save"</button>
        <button type="button" on.click={on.close()}>"Cancel"</button>
      </footer>
    </form>
  </dialog.AlertDialog>
}
