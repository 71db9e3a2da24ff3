// The fields for each kind of operation.
import ../draft { Draft }
import ../rules/operation { Operation }
import ../rules/pile { Sheets }

pub view Fields(template: Operation, edit draft: Draft) {
  <div class="fields">
    match template {
      :sort(_, _, _) => {
        <SheetsField label="Sheets saved" count={edit @draft.sheets}/>
        <SheetsField label="Sheets spoiled" count={edit @draft.spoiled}/>
      }
      :write_off(_, _, _) => {
        <SheetsField label="Sheets spoiled" count={edit @draft.spoiled}/>
        <WordsField label="Cause" words={edit @draft.words}/>
      }
      :note(_) => <WordsField label="Note" words={edit @draft.words}/>
      else => {}
    }
  </div>
}

pub view SheetsField(label: Str, edit count: Sheets?) {
  <label>{label}<input required inputmode="numeric" autocomplete="off" value={edit @count}/></label>
}

pub view WordsField(label: Str, edit words: Text) {
  <label class="whole-row">{label}<input required maxlength="200" value={edit @words}/></label>
}
