// What bringing in a staff list comes to.
import ../editing/refusals { explain }
import ../rules/directory { Change, Directory, is_recorded }
import ../rules/schema { Day }
import ./lines { settle_lines }
import ./people { Listed, settle_people }
import ./positions { settle_positions }
import ./sheet { Sheet }
import ./truth { is_true_of, untrue_rows }
import ./work { Problem, Work, has_lasting_differences }

pub data Plan { change: Change, after: Directory, listed: List<Listed> }

pub type Verdict = ready(Plan) | stopped(problems: List<Text>)

// With `is_whole`, those who aren't listed leave.
pub fn plan_for(staff: Directory, sheet: Sheet, day: Day, is_whole: Bool) -> Verdict {
  claim if result is :ready(Plan { change, after, .. }) {
    change.day == day and is_recorded(staff.ledger, change, after.ledger)
  }

  // Only differences are recorded, as lasting changes.
  claim if result is :ready(plan) { has_lasting_differences(plan.change, staff.ledger) }

  // Afterward, every row is true on that date.
  claim if result is :ready(Plan { after, listed, .. }) {
    listed.size == sheet.rows.size and every at, row in sheet.rows {
      listed[at].person is some(person) and is_true_of(row, after, person, day)
    }
  }

  var work = Work(staff.ledger, day)
  listed = settle_people(edit work, sheet.rows, is_whole)
  settle_positions(edit work, listed)
  settle_lines(edit work, listed, staff)

  // Rows with problems were left out, so a conflict may only be due to that.
  var after = copy staff
  after.record(work.change) catch refusal {
    if not work.problems.is_empty() { return stopped_by(work.problems) }
    return :stopped([explain(refusal, staff.ledger)])
  }

  untrue = untrue_rows(listed, after, day)
  if work.problems.is_empty() and untrue.is_empty() {
    return :ready(Plan { change: work.change, after, listed })
  }

  reported = Set.of(work.problems.flat_map(problem => problem.rows))
  stopped_by(work.problems + untrue.filter(problem => not reported.has(problem.rows[0])))
}

fn stopped_by(problems: [Problem]) -> Verdict {
  in_order = problems.sorted_by(problem => (problem.rows.is_empty(), problem.rows.first() else 0))
  :stopped(in_order.map(problem => problem.sentence()))
}
