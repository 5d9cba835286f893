// What bringing in a staff list comes to.
import ../editing/advice { explain }
import ../rules/directory { Batch, Directory, is_batch_recorded }
import ../rules/schema { Day }
import ./people { settle_people }
import ./positions { settle_positions }
import ./sheet { Sheet }
import ./work { Problem, Work }

pub data Plan { batch: Batch, after: Directory }

pub type Verdict = ready(Plan) | stopped(problems: List<Text>)

// With `is_whole`, those who aren't listed leave.
pub fn plan_for(staff: Directory, sheet: Sheet, day: Day, is_whole: Bool) -> Verdict {
  claim if result is :ready(Plan { batch, after }) {
    batch.day == day and is_batch_recorded(staff.ledger, batch, after.ledger)
  }

  var work = Work(staff.ledger, day)
  listed = settle_people(edit work, sheet.rows, is_whole)
  settle_positions(edit work, listed)
  if not work.problems.is_empty() { return stopped_by(work.problems) }
  var after = copy staff
  after.record_batch(work.batch) catch refusal { return :stopped([explain(refusal, staff.ledger)]) }
  :ready(Plan { batch: work.batch, after })
}

fn stopped_by(problems: [Problem]) -> Verdict {
  in_order = problems.sorted_by(problem => (problem.rows.is_empty(), problem.rows.first() else 0))
  :stopped(in_order.map(problem => problem.sentence()))
}
