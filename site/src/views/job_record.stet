// The printable job record.
import icons { Icon }
import locale
import extra/data_table
import ../describe { describe_tolerances }
import ../pressroom
import ../record { Line }
import ../rules/job { Job }
import ../rules/readings { usual_tolerances }
import ../wording { sheets }
import ./correction { CorrectButton }
import ./entry_form { EntryDialog }
import ./spare_chart { SpareChart }

pub view JobRecord(id: Size, job: Job, lines: List<Line>, on.correct: Line) {
  var is_noting = false
  live figure_width: data_table.Width = if lines.any(has_long_figure) { 104 } else { 76 }
  live columns = [
    data_table.column("number", "No.", sortable: false, width: 56),
    data_table.column("at", "Time", sortable: false, width: 140),
    data_table.column("text", "Entry", sortable: false, cell_class: "wrap"),
    data_table.column("good", "Good", sortable: false, width: @figure_width),
    data_table.column("held", "Held", sortable: false, width: @figure_width),
    data_table.column("spoiled", "Spoiled", sortable: false, width: @figure_width),
    data_table.column("spare", "Spare", sortable: false, width: @figure_width),
    data_table.actions_column("Corrections", width: 48),
  ]
  live table = data_table.table(lines, line => line.number, @columns, is_paged: false)

  <section class="record panel" aria-label="Job record">
    <header>
      <h2>"Job record " <small>"as of {locale.date_time(pressroom.now)}"</small></h2>
      <button on.click={@is_noting = true}>"Add a note"</button>
      <button class="primary" on.click={Window.print()}><Icon name={icons.printer}/>"Print"</button>
    </header>
    <div class="summary"><Particulars job={job}/><SpareChart lines={lines}/></div>
    <data_table.Table table={@table} label="Entries" empty="Nothing has been recorded yet.">
      // Every row is drawn, so that the whole record is always there to print.
      view body() {
        for index, line in lines key line.number {
          row = @table.row_at(index) else continue
          <data_table.TableRow table={@table} index={index} row={row}>
            view cell(record, field) {
              match field {
                "at" => "{locale.date_time(record.at, :month_and_day)}"
                "text" => <Wording line={record}/>
                "actions" => <CorrectButton line={record} on.click={on.correct(record)}/>
                "number" => "{record.number}"
                "good" => "{figure(record.good)}"
                "held" => "{figure(record.held)}"
                "spoiled" => "{figure(record.spoiled)}"
                else => "{figure(record.spare)}"
              }
            }
          </data_table.TableRow>
        }
      }
    </data_table.Table>
    <p class="signatures"><span>"Operator"</span><span>"Checked by"</span><span>"Date"</span></p>
  </section>
  if @is_noting {
    <EntryDialog
      id={id}
      template={:note("")}
      title="Add a note"
      button="Add the note"
      on.close={@is_noting = false}
    >
      "It goes on the record with the time, and changes no count."
    </EntryDialog>
  }
}

fn figure(count: Int?) -> Text { count.map(it => it.with_commas()) else "" }

fn has_long_figure(line: Line) -> Bool {
  [line.good, line.held, line.spoiled, line.spare].any(count => figure(count).size > "999,999".size)
}

view Particulars(job: Job) {
  <dl>
    <dt>"Ticket"</dt>
    <dd>
      "{sheets(job.ticket.order)} ordered, and {job.ticket.finishing.with_commas()} allowed for finishing."
    </dd>
    if job.returned > 0 {
      <dt>"Paper"</dt>
      <dd>"{sheets(job.returned)} returned to stock."</dd>
    }
    <dt>"Passes"</dt>
    <dd>
      for index, pass in job.ticket.passes key index { "({index + 1}) {pass.label()}. " }
    </dd>
    <dt>"Tolerances"</dt>
    <dd>{describe_tolerances(job.tolerances)}</dd>
    if job.tolerances != usual_tolerances {
      <dt>"At the start"</dt>
      <dd>{describe_tolerances(usual_tolerances)}</dd>
    }
  </dl>
}

view Wording(line: Line) {
  if line.is_superseded {
    <del>{line.text}</del>
  } else {
    <span class.fault={line.is_fault}>{line.text_with_outcome()}</span>
  }
  if line.reason is some(reason) { " " <small class="reason">"Correction: {reason}"</small> }
}
