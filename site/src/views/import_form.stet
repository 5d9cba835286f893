// The dialog that brings in a staff list, after a preview.
import icons { Icon }
import time
import uploads
import extra/data_table { column }
import widgets/dialog
import widgets/toasts
import ../editing/refusals { explain }
import ../lists/plan { Verdict, plan_for }
import ../lists/preview { Edit, Group, Preview, preview_of }
import ../lists/sheet { Sheet }
import ../reports/dates
import ../rules/schema { Day }
import ../state/calendar
import ../state/forms
import ../state/store
import ./form_parts { DayField, Problem }

pub view ImportForm(first_day: Day) {
  var file_name = ""
  var list: Sheet? = none
  var date: time.Date? = dates.date_of(first_day)
  var is_whole = false
  var problem: Text? = none
  live verdict = verdict_on(@list, dates.entered(@date), @is_whole)

  action choose(file: File) {
    restart if running

    (@file_name, @list, @problem) = (Files.name(file), none, none)
    text = await Files.read_text(file) else {
      @problem =
        "That file can't be read as UTF-8 text. In your spreadsheet, save it as “CSV UTF-8”."
      return
    }

    @list = sheet.read(text) catch unreadable {
      @problem = "That file can't be brought in. {unreadable.reason()}"
      return
    }
  }

  fn save() {
    some(:ready(ready)) = copy @verdict else return
    store.record(ready.change) catch refusal {
      @problem = explain(refusal, store.ledger)
      return
    }

    forms.close()
    toasts.show("The list was brought in. Showing {dates.show(ready.change.day)}.", kind: :success)
    calendar.go_to(ready.change.day)
  }

  // This isn't a form, so that Enter in the date field doesn't save before the preview is read.
  <dialog.Dialog aria-labelledby="form-title" class="editor import" on.close={forms.close()}>
    <h2 id="form-title">"Bring in a staff list"</h2>
    <div class="row">
      <uploads.FileButton
        accept=".csv,text/csv"
        multiple={false}
        on.files={for file in value { choose(file) }}
      >
        <Icon name={icons.file_up}/>"Choose a file"
      </uploads.FileButton>
      <span class="muted">{@file_name}</span>
    </div>
    <div class="columns">
      <DayField label="Takes effect" date={edit @date}/>
      <div>
        <label><input type="checkbox" checked={edit @is_whole}/>"This is the whole staff"</label>
        <small class="muted">"Anyone who isn't listed then leaves on that date."</small>
      </div>
    </div>
    <Problem text={@problem}/>
    if @list is some(chosen) {
      <Findings verdict={@verdict} skipped={chosen.skipped}/>
    } else {
      <p class="muted">
        "It's a CSV file with a Name column, and any of Position, Department, Manager, Location, Email and Phone. "
        "You'll see what it changes before anything is saved."
      </p>
    }
    <footer>
      <button on.click={forms.close()}>"Cancel"</button>
      <button class="primary" disabled={not has_news(@verdict)} on.click={save()}>"Save"</button>
    </footer>
  </dialog.Dialog>
}

fn verdict_on(list: Sheet?, day: Day?, is_whole: Bool) -> Verdict? {
  plan_for(store.staff, try list, try day, is_whole)
}

fn has_news(verdict: Verdict?) -> Bool {
  verdict is some(:ready(ready)) and not ready.change.values.is_empty()
}

view Findings(verdict: Verdict?, skipped: [Text]) {
  <div class="findings" role="region" aria-label="Preview" tabindex="0">
    if not skipped.is_empty() {
      <p class="skipped muted">
        "{skipped.size.with_noun("column is", "columns are")} skipped: {skipped.join("; ")}."
      </p>
    }
    match verdict {
      some(:ready(ready)) if has_news(verdict) => <PlanShown
        shown={preview_of(store.staff, ready)}
      />
      some(:ready(_)) => <p class="summary" role="status">"There's nothing to record."</p>
      some(:stopped(problems)) => <div class="alert danger stopped" role="alert">
        <div>
          <strong>"Nothing can be saved."</strong>
          <ul>
            for index, text in problems key index { <li>{text}</li> }
          </ul>
        </div>
      </div>
      none => {}
    }
  </div>
}

view PlanShown(shown: Preview) {
  <p class="summary" role="status">{shown.counts().join(" · ")}</p>
  for group in Group.all {
    items = shown.items.filter(item => item.group == group)
    if items.is_empty() { continue }
    <h3>{group.heading}</h3>
    <ul class="list group-{group.name}">
      for item in items {
        <li><div><b>{item.name}</b><small>{item.detail}</small></div></li>
      }
    </ul>
  }
  if not shown.edits.is_empty() { <h3>"Changes"</h3> <EditsTable edits={shown.edits}/> }
}

view EditsTable(edits: List<Edit>) {
  live columns = [
    column("record", "Record", cell_class: "wrap"),
    column("field", "Field", width: 110),
    column("was", "Was", cell_class: "wrap"),
    column("now", "Becomes", cell_class: "wrap"),
  ]
  live table = data_table.table(
    edits,
    row => "{row.id} {row.field}",
    @columns,
    default_sort: "record",
    is_paged: false,
  )

  <data_table.Table table={@table} label="Changes to record" class="edits">
    view cell(row, field) {
      <div>
        "{@table.cell_text(row, field)}"
        if field == "now" and not row.remark.is_empty() {
          " " <small class="note">{row.remark}</small>
        }
      </div>
    }
  </data_table.Table>
}
