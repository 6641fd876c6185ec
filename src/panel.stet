// The prize's name, and who judges it.
import calls { Edit }
import server/backend { Staff, Tx }
import ./state { PrizeName, State }

export mutation rename_prize(_chair: Staff, edit db: State, name: Edit<PrizeName>) -> PrizeName {
  db.prize_name = name.over(db.prize_name)
  db.prize_name
}

export mutation seat(_chair: Staff, edit db: State, edit tx: Tx, id: Text) {
  member = tx.members.get(id) else fail calls.not_found("That account no longer exists.")
  if member.disabled {
    fail calls.invalid("That account is disabled, so enable it first.")
  }

  add_judge(edit db, id, tx.now)
}

export mutation unseat(_chair: Staff, edit db: State, id: Text) { remove_judge(edit db, id) }

pub fn add_judge(edit db: State, id: Str, now: Moment) {
  if not db.seats.has(id) { db.seats.insert(id, state.Seat { since: now }) }
}

pub fn remove_judge(edit db: State, id: Str) { db.seats.remove(id) }
