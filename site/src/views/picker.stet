// A field for choosing a record by typing part of its name.
import locale
import text_search
import widgets/combobox { Combobox }
import ../reports/names { field_text, name_of }
import ../rules/org { Org }
import ../rules/schema { Day, Id, Kind }
import ../state/store

const most_offered = 100

data Choice { id: Id?, name: Text, detail: Text = "" }

// It offers the records that are active on `day`. `typed` is none once one has been picked.
pub view Picker(
  label: Str,
  kind: Kind,
  day: Day,
  chosen: Id?,
  except: Id,
  typed: Str?,
  on.search: Text,
  on.pick: Id?,
) {
  live everyone = choices_on(kind, day).filter(choice => choice.id != except)
  live search = (typed else "").trim()
  live found = @everyone.filter(
    it => @search.is_empty() or text_search.contains("{it.name} {it.detail}", @search)
  )
  live chosen_name = chosen.map(id => name_of(store.ledger, id, day)) else ""

  <Combobox
    aria-label={label}
    class="picker"
    popup_class="picker-list"
    placeholder="None"
    text={typed else @chosen_name}
    options={@found[..min(most_offered, @found.size)]}
    mode={if @search.is_empty() { :suggest } else { :auto_highlight }}
    on.input={on.search(value)}
    on.pick={on.pick(value.id)}
  >
    view row(choice) {
      <span>{choice.name}</span> " " <small class="muted">{choice.detail}</small>
    }
  </Combobox>
}

// The detail tells apart records that have the same name.
fn choices_on(kind: Kind, day: Day) -> List<Choice> {
  chart = Org.on(store.staff, day)
  var choices = store.ledger.active(kind, day).map(id => {
    detail: Text = match kind {
      :person => field_text(store.ledger, id, :position, day)
      :position => chart.holder(id).map(it => name_of(store.ledger, it, day)) else "vacant"
      :department => ""
    }

    Choice { id, name: name_of(store.ledger, id, day), detail }
  })

  locale.sort_by(edit choices, choice => choice.name)
  [Choice { id: none, name: "None" }] + choices
}
