// All that an import would record, in words.
import fields
import ../editing/hints { ending_of, reach_of_import }
import ../reports/names { field_text, label_of, name_of }
import ../rules/directory { Directory }
import ../rules/ledger { Ledger, Spot }
import ../rules/org { Org }
import ../rules/schema { Day, Field, Id }
import ./plan { Plan }

pub table Group | heading: Str      | one: Str         | several: Str {
  joins         | "Joins"           | "person joins"   | "people join"
  returns       | "Returns"         | "person returns" | "people return"
  leaves        | "Leaves"          | "person leaves"  | "people leave"
  positions     | "New positions"   | "new position"   | "new positions"
  departments   | "New departments" | "new department" | "new departments"
}

// A record that starts, comes back or ends.
pub data Item { key id: Id, group: Group, name: Text, detail: Text }

// A new value for a record that was there already.
pub data Edit { id: Id, record: Text, field: Text, was: Text, now: Text, remark: Text }

pub Edit is fields.Fields

pub data Preview { items: List<Item>, edits: List<Edit> }

pub fn Preview.counts(self) -> List<Text> {
  var counts = List<Text>()
  for group in Group.all {
    count = @items.count(item => item.group == group)
    if count > 0 { counts.push(count.with_noun(group.one, group.several)) }
  }

  if not @edits.is_empty() { counts.push(@edits.size.with_noun("change", "changes")) }
  counts
}

// The directory on the effective date, before or after. Records from `first_new` on are added.
data Side { ledger: read Ledger, chart: Org, day: Day, first_new: Id }

pub fn preview_of(staff: Directory, plan: Plan) -> Preview {
  (day, first_new) = (plan.change.day, staff.next_id())
  before = Side { ledger: staff.ledger, chart: Org.on(staff, day), day, first_new }
  after = Side { ledger: plan.after.ledger, chart: Org.on(plan.after, day), day, first_new }
  var items = List<Item>(), edits = List<Edit>()
  for (id, field) in plan.change.values.keys().sorted_by(key => (key.0, Int(key.1))) {
    if field is :status {
      items.push(item_for(id, before, after))
    } else if id < first_new {
      edits.push(edit_for(id, field, before, after))
    }
  }

  Preview { items, edits }
}

fn item_for(id: Id, before: Side, after: Side) -> Item {
  group: Group = match after.ledger.records[id].kind {
    :position => :positions
    :department => :departments
    :person if id >= after.first_new => :joins
    :person => if after.ledger.is_active(id, after.day) { :returns } else { :leaves }
  }

  detail = if group is :leaves {
    "{before.details(id, [:position])} {ending_of(before.ledger, id, before.day)}"
  } else {
    after.details(id, after.ledger.records[id].kind.fields())
  }

  Item { id, group, name: after.name(id), detail: detail.trim() }
}

fn edit_for(id: Id, field: Field, before: Side, after: Side) -> Edit {
  (ledger, day) = (before.ledger, before.day)
  Edit {
    id,
    record: if field is :name { before.name(id) } else { after.name(id) },
    field: label_of(ledger.records[id].kind, field),
    was: before.text(id, field) else "none",
    now: after.text(id, field) else "none",
    remark: reach_of_import(ledger, Spot { id, field, day }, after.ledger.value(id, field, day)),
  }
}

// Many positions share a title, so each is named with its holder.
fn Side.name(self, id: Id) -> Text {
  name = name_of(@ledger, id, @day)
  seat = @chart.seats.get(id) else return name
  "{name} ({seat.holder.map(person => name_of(@ledger, person, @day)) else "vacant"})"
}

fn Side.text(self, id: Id, field: Field) -> Text? {
  text = field_text(@ledger, id, field, @day)
  match @ledger.value(id, field, @day) {
    :blank => none
    :link(boss) if field is :reports_to => @name(boss)
    :link(target) if target >= @first_new => "{text} (new)"
    else => text
  }
}

fn Side.details(self, id: Id, wanted: [Field]) -> Text {
  kind = @ledger.records[id].kind
  wanted
    .filter(field => field is not :name)
    .filter_map(field => "{label_of(kind, field)}: {try @text(id, field)}.")
    .join(" ")
}
