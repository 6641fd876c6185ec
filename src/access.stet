// Who may see and do what. Queries and mutations ask these functions, and don't test the user
// themselves. An export that's only for the chair takes `Staff`.
import server/backend { User }
import ./roles

pub fn is_chair(user: User) -> Bool { roles.with_rank(user.role) is :chair }
