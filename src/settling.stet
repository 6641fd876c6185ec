// The chair settles a complete plan, so that the judges can read without it shifting under them.
import calls { Seen }
import server/backend { Staff }
import ./overview
import ./overview { JudgeLoad }
import ./state { State }

// `seen` has the loads that the chair was looking at.
export mutation settle(_chair: Staff, edit db: State, seen: Seen<List<JudgeLoad>>) {
  plan = db.plan()
  if not plan.is_complete() {
    fail calls.invalid("The plan isn't complete, so it can't be settled.")
  }

  seen.check_unchanged(
    overview.loads(db, plan),
    "The piles have changed since you saw them. Have another look.",
  )
  db.is_settled = true
}

export mutation reopen(_chair: Staff, edit db: State) { db.is_settled = false }

// This ends every change. So a step back or a late entry is never refused, but may reopen the plan.
pub fn reopen_if_incomplete(edit db: State) {
  if db.is_settled and not db.plan().is_complete() { db.is_settled = false }
}
