import messages
import ../offices { office_with_a_vacancy }
import ../rules/fixtures { bo, di, temporary }
import ./examples { on, planned, record }

with Intl = messages.English {}

fn told(staff: Directory, file: Str, is_whole: Bool = false) -> List<Text> {
  Preview { items, edits } = preview_of(staff, planned(staff, file, is_whole: is_whole))
  items.map(it => "{it.group.heading}: {it.name} | {it.detail}")
    + edits.map(it => "{it.record} | {it.field} | {it.was} | {it.now} | {it.remark}")
}

test "each record that starts, returns or ends is listed with its values, and each change" {
  var staff = office_with_a_vacancy()
  record(edit staff, "09-01", bo, :phone, :text("102"))
  file = "Name,Position,Department,Manager,Location,Email,Phone"
    + " / Ada,Chief,Lab,,,, / Cy,Head,Office,Ada,,, / Di,Clerk,Office,Ada,,, / Eve,Aide,Lab,Di,Rome,e@x,1"
  expect told(staff, file, is_whole: true) == [
    "Leaves: Bo | Position: Head. The last day will be May 31, 2027. Later changes stay in the history, but have no effect.",
    "Returns: Cy | Position: Head.",
    "Joins: Eve | Position: Aide (new). Location: Rome. Email: e@x. Phone: 1.",
    "New departments: Lab | ",
    "New positions: Aide (Eve) | Department: Lab (new). Reports to: Clerk (Di).",
    "Chief (Ada) | Department | Office | Lab (new) | ",
    "Clerk (Di) | Reports to | Lead (vacant) | Chief (Ada) | ",
    "Cy | Position | Lead | Head | ",
    "Di | Location | Oslo | none | ",
  ]

  expect preview_of(staff, planned(staff, file, is_whole: true)).counts() == [
    "1 person joins", "1 person returns", "1 person leaves", "1 new position", "1 new department",
    "4 changes",
  ]
}

test "a change names the values of its day that would go, and says how long it lasts" {
  var staff = office_with_a_vacancy()
  record(edit staff, "06-01", di, :location, :text("Bergen"))
  staff.record(temporary(on("06-01"), on("07-01"), di, :location, :text("Liège")))
  record(edit staff, "09-01", di, :location, :text("Rome"))
  expect told(staff, "Name,Location / Di,Paris") == [
    "Di | Location | Liège | Paris | Replaces a value recorded for the same day."
      + " That was temporary, and this isn't. Also replaces “Bergen”, which was to follow."
      + " Lasts until Sep 1, 2027, when it becomes “Rome”.",
  ]
}
