// Joining, signing in, and a user's own account.
import calls { Edit }
import server/backend { Password, Session, User }
import ../share/joining { anyone_may_join }
import ./account_mail
import ./access
import ./roles { Role }
import ./state { database, PrizeName, State }

pub type UserName = state.UserName

// `prize_name` is none for someone who may not see the plan.
pub data Me { id: Text, name: UserName, is_chair: Bool, is_judge: Bool, prize_name: PrizeName? }

export query me(user: User, db: State) -> Me {
  claim if succeeds and result.prize_name is not none {
    db.seats.row(user.id) is not none or user.role >= Role.chair.rank()
  }

  Me {
    id: user.id,
    name: db.names.get(user.id) else panic("every account has a name"),
    is_chair: access.is_chair(user),
    is_judge: access.is_judge(db, user),
    prize_name: if access.may_see_plan(db, user) { db.prize_name } else { none },
  }
}

export mutation rename(user: User, edit db: State, name: Edit<UserName>) -> UserName {
  new_name = name.over(db.names.get(user.id) else panic("every account has a name"))
  db.names.put(user.id, new_name)
  new_name
}

// The page calls this twice: the first call mails a code, and the second brings it. Without that, a
// stranger could take someone's address, and be given their records by a chair who goes by it. The
// function that's passed last runs in the transaction that adds the user. It can refuse them or
// save rows.
export mutation join(
  edit session: Session,
  name: UserName,
  email: Text,
  password: Password,
  code: Text?,
) by anyone {
  safe to repeat

  if not anyone_may_join { fail calls.forbidden("You need an invitation to join.") }
  account_mail.check_can_send()
  backend.sign_up_with_code(edit session, email, password, code, database, (draft, user) => {
    draft.state.names.insert(user.id, name)
  })
}

export mutation sign_in(edit session: Session, email: Text, password: Password) by anyone {
  safe to repeat

  backend.sign_in(edit session, email, password, database)
}

export mutation change_password(
  edit session: Session,
  user: User,
  old_password: Password,
  new_password: Password,
) {
  backend.change_password(edit session, user, old_password, new_password, database, (_, _) => {})
}
