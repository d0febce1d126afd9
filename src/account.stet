// Signing in, and a user's own account.
import calls
import server/backend { Password, Session, User }
import ../share/roles { Role }
import ./languages
import ./state { database, State }

pub type UserName = state.UserName

pub fn name_of(db: State, user_id: Str) -> Text { db.names.get(user_id) else "" }

pub data Me { name: Text, role: Role, languages: List<Text> }

fn Me.new(db: State, user: User) -> Me {
  Me {
    name: name_of(db, user.id),
    role: roles.with_rank(user.role),
    languages: languages.spoken_by(db, user.id).map(language => language.name),
  }
}

// This is none for a visitor.
export query me(user: User?, db: State) -> Me? by anyone { Me(db, try user) }

// This refuses a visitor, so a screen that awaits it asks them to sign in.
export query signed_in_as(user: User, db: State) -> Me { Me(db, user) }

// Nobody joins by themselves, or a translator could open a second account and check their own work.
// The page has no form for this, so it's here only to say why.
export mutation join(
  edit _session: Session,
  name: UserName,
  email: Text,
  password: Password,
  code: Text?,
) by anyone {
  safe to repeat

  _ = (name, email, password, code)  // A request gives these by name, so they keep theirs.
  fail calls.forbidden("You need an invitation to join.")
}

export mutation sign_in(edit session: Session, email: Text, password: Password) by anyone {
  safe to repeat

  backend.sign_in(edit session, email, password, database)
}

export mutation change_password(
  edit session: Session,
  user: User,
  old_password: Password,
  new_password: Password,
) {
  backend.change_password(edit session, user, old_password, new_password, database, (_, _) => {})
}
