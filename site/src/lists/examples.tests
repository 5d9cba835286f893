// What the tests of imports share. Their office is Chief (Ada) ← Head (Bo) ← Lead (vacant) ← Clerk
// (Di, in Oslo), their dates are in 2027, and a slash separates a file's rows.
import ../offices { day }
import ../rules/directory { Directory }
import ../rules/fixtures { change }
import ../rules/schema { Day, Field, Id, Value }
import ./download { staff_list }
import ./plan { Plan, Verdict, plan_for }
import ./sheet

pub fn on(date: Str) -> Day { day("2027-{date}") }

pub fn record(edit staff: Directory, date: Str, id: Id, field: Field, value: Value) {
  staff.record(change(on(date), id, field, value))
}

fn verdict_on(staff: Directory, file: Str, is_whole: Bool) -> Verdict {
  plan_for(staff, sheet.read(file.replace(" / ", "\n")), on("06-01"), is_whole)
}

pub fn planned(staff: Directory, file: Str, is_whole: Bool = false) -> Plan {
  match verdict_on(staff, file, is_whole) {
    :ready(plan) => plan
    :stopped(problems) => panic("it was stopped: {problems.join(" ")}")
  }
}

pub fn problems_of(staff: Directory, file: Str, is_whole: Bool = false) -> List<Text> {
  if verdict_on(staff, file, is_whole) is :stopped(problems) { problems } else { [] }
}

// Returns a day's download without its headings, its quotes or the empty cells that end its rows.
pub fn roll(staff: Directory, date: Str = "06-01") -> List<Text> {
  staff_list(staff, on(date)).lines()[1..].map(line => {
    var short = line.replace("\"", "")
    while short.ends_with(",") { short.truncate(short.size - 1) }
    short
  })
}
