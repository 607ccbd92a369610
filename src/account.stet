// Signing in, and a person's own account.
import calls { Edit }
import server/backend { Password, Session, Tx, User }
import ./names
import ./roles { Role }
import ./state { database, State, UserName }

pub data Me { name: UserName, role: Role }

export query me(user: User, db: State) -> Me {
  Me { name: db.name_of(user.id), role: roles.with_rank(user.role) }
}

export mutation rename(edit db: State, edit tx: Tx, name: Edit<UserName>) -> UserName {
  new_name = name.over(db.name_of(tx.user_id))
  names.check(db, tx.members, tx.user_id, new_name)
  db.names.put(tx.user_id, new_name)
  new_name
}

export mutation sign_in(edit session: Session, email: Text, password: Password) by anyone {
  safe to repeat

  backend.sign_in(edit session, email, password, database)
}

export mutation change_password(
  edit session: Session,
  user: User,
  old_password: Password,
  new_password: Password,
) {
  backend.change_password(edit session, user, old_password, new_password, database, (_, _) => {})
}
