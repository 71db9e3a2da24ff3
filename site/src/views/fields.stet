// The fields for each kind of operation.
import ../draft { Draft }
import ../rules/operation { Operation }
import ../rules/pile { Sheets }
import ../rules/ink { Density }
import ../rules/readings { InkReading, Tolerances }
import ./reading_fields { DensityField, RegisterField }

pub view Fields(template: Operation, tolerances: Tolerances, edit draft: Draft) {
  <div class="fields">
    match template {
      :check_register(_, _) => {
        <RegisterField tolerances={tolerances} register={edit @draft.register}/>
        <SheetsField label="Sheets used" count={edit @draft.spoiled}/>
      }
      :read_inks(inks, _) => {
        <DensityFields inks={inks} tolerances={tolerances} densities={edit @draft.densities}/>
        <SheetsField label="Sheets used" count={edit @draft.spoiled}/>
      }
      :sort(_, _, _) => {
        <SheetsField label="Sheets saved" count={edit @draft.sheets}/>
        <SheetsField label="Sheets spoiled" count={edit @draft.spoiled}/>
      }
      :write_off(_, _, _) => {
        <SheetsField label="Sheets spoiled" count={edit @draft.spoiled}/>
        <WordsField label="Cause" words={edit @draft.words}/>
      }
      :note(_) => <WordsField label="Note" words={edit @draft.words}/>
      else => {}
    }
  </div>
}

view DensityFields(inks: List<InkReading>, tolerances: Tolerances, edit densities: List<Density?>) {
  for unit, reading in inks key unit {
    <DensityField ink={reading.ink} tolerances={tolerances} density={edit @densities[unit]}/>
  }
}

pub view SheetsField(label: Str, edit count: Sheets?) {
  <label>{label}<input required inputmode="numeric" autocomplete="off" value={edit @count}/></label>
}

pub view WordsField(label: Str, edit words: Text) {
  <label class="whole-row">{label}<input required maxlength="200" value={edit @words}/></label>
}
