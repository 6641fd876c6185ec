// Who may see and do what. Queries and mutations ask these functions, and don't test the user
// themselves. An export that's only for the chair takes `Staff`.
import calls
import server/backend { User }
import ./plan { Plan }
import ./roles
import ./state { State }

pub fn is_chair(user: User) -> Bool { roles.with_rank(user.role) is :chair }
pub fn is_judge(db: State, user: User) -> Bool { db.seats.has(user.id) }
pub fn may_see_plan(db: State, user: User) -> Bool { is_chair(user) or is_judge(db, user) }

// The chair and the judges see the whole plan, and nobody else sees any of it.
pub fn plan_for(db: State, user: User) -> Plan {
  claim succeeds == (user.role >= roles.Role.chair.rank() or db.seats.row(user.id) is not none)

  if not may_see_plan(db, user) {
    fail calls.forbidden("You don't have a seat on the panel yet. The chair can give you one.")
  }

  db.plan()
}
