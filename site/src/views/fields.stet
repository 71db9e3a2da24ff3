// The fields for each kind of operation.
import ../draft { Draft }
import ../rules/operation { Operation }
import ../rules/pile { Sheets }
import ../rules/ink { Density }
import ../rules/readings { Defect, InkReading, Tolerances }
import ./reading_fields { DensityField, RegisterField }

pub view Fields(template: Operation, tolerances: Tolerances, edit draft: Draft) {
  <div class="fields">
    match template {
      :issue(_, _) => <SheetsField label="Sheets issued" count={edit @draft.issued}/>
      :check_register(_, _) => {
        <RegisterField tolerances={tolerances} register={edit @draft.register}/>
        <SheetsField label="Sheets used" count={edit @draft.used}/>
      }
      :read_inks(inks, _) => {
        <DensityFields inks={inks} tolerances={tolerances} densities={edit @draft.densities}/>
        <SheetsField label="Sheets used" count={edit @draft.used}/>
      }
      :pull(counter, sample) => {
        if counter is not none { <CounterField counter={edit @draft.counter}/> }
        <RegisterField tolerances={tolerances} register={edit @draft.register}/>
        <DensityFields
          inks={sample.inks}
          tolerances={tolerances}
          densities={edit @draft.densities}
        />
        <DefectField defect={edit @draft.defect}/>
      }
      :run_out(_, _) => <SheetsField label="Sheets jammed" count={edit @draft.jammed}/>
      :stop(_, _, _, _, _) => {
        <CounterField counter={edit @draft.counter}/>
        <SheetsField label="Sheets jammed" count={edit @draft.jammed}/>
        <WordsField label="Reason for the stop" words={edit @draft.words}/>
      }
      :wash_up(_, _) => for unit in 0..2 {
        <label>
          <input type="checkbox" checked={edit @draft.washes[unit]}/>"Wash unit {unit + 1}"
        </label>
      }
      :rub(_, _) => <label class="whole-row">
        <input type="checkbox" checked={edit @draft.is_clean}/>"The rub was clean"
      </label>
      :sort(_, _, _) => {
        <SheetsField label="Sheets saved" count={edit @draft.saved}/>
        <SheetsField label="Sheets spoiled" count={edit @draft.spoiled}/>
      }
      :write_off(_, _, _) | :feeder_write_off(_, _, _, _) => {
        <SheetsField label="Sheets spoiled" count={edit @draft.spoiled}/>
        if template is :feeder_write_off(_, _, _, _) {
          <PrintedField were_printed={edit @draft.were_printed}/>
        }
        <WordsField label="Cause" words={edit @draft.words}/>
      }
      :hold(_, _, _) => {
        <SheetsField label="Sheets to hold" count={edit @draft.held}/>
        <WordsField label="Reason for the hold" words={edit @draft.words}/>
      }
      :return_to_stock(_, _) => <SheetsField label="Sheets to return" count={edit @draft.returned}/>
      :change_order(_, _) => {
        <label>"New order" <input required inputmode="numeric" value={edit @draft.order}/></label>
        <WordsField label="Agreed with" words={edit @draft.words}/>
      }
      :note(_) => <WordsField label="Note" words={edit @draft.words}/>
      else => {}
    }
  </div>
}

view CounterField(edit counter: Sheets?) {
  <SheetsField label="Counter" hint="It leaves out the make-ready" count={edit @counter}/>
}

view DensityFields(inks: List<InkReading>, tolerances: Tolerances, edit densities: List<Density?>) {
  for unit, reading in inks key unit {
    <DensityField ink={reading.ink} tolerances={tolerances} density={edit @densities[unit]}/>
  }
}

view DefectField(edit defect: Defect?) {
  <label class="whole-row in-line">
    "Visible defect"
    <select value={edit @defect}>
      <option value="">"None"</option>
      for choice in Defect.all { <option value={choice.name}>{choice.label}</option> }
    </select>
  </label>
}

view PrintedField(edit were_printed: Bool?) {
  <label class="whole-row">
    "Were they printed on this pass?"
    <select required value={edit @were_printed}>
      <option value="">"Choose one"</option>
      <option value="true">"Printed"</option>
      <option value="false">"Unprinted"</option>
    </select>
  </label>
}

pub view SheetsField(label: Str, edit count: Sheets?, hint: Str = "") {
  <label>
    {label}
    <input required inputmode="numeric" autocomplete="off" aria-label={label} value={edit @count}/>
    if not hint.is_empty() { <small>{hint}</small> }
  </label>
}

pub view WordsField(label: Str, edit words: Text) {
  <label class="whole-row">{label}<input required maxlength="200" value={edit @words}/></label>
}
