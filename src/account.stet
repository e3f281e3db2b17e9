// Joining, signing in, and a user's own account.
import calls { Edit }
import server/backend { Password, Session, User }
import ../share/edition
import ../share/joining { anyone_may_join }
import ./account_mail
import ./roles { Role }
import ./state { database, State }

pub type UserName = state.UserName

pub fn name_of(db: State, user_id: Str) -> Text { db.names.get(user_id) else "" }

pub data Profile { name: UserName, role: Role, is_guide: Bool, is_head_guide: Bool }

// Who is signed in. No view passes an edition: a default is built into the page, so each page sends
// the one that it was built with. The frame around every screen awaits this, so a page that's too
// old shows the refusal instead.
export query profile(user: User, db: State, page_edition: Text = edition.current) -> Profile {
  claim succeeds == (page_edition == edition.current)

  edition.check(page_edition)
  Profile {
    name: name_of(db, user.id),
    role: roles.with_rank(user.role),
    is_guide: state.is_guide(user),
    is_head_guide: state.is_head_guide(user),
  }
}

// Only the pages of earlier releases call this. The oldest send no edition, and have to be refused.
export query me(user: User, db: State, page_edition: Text = "") -> Profile {
  claim succeeds == (page_edition == edition.current)

  profile(user, db, page_edition)
}

export mutation rename(user: User, edit db: State, typed: Edit<UserName>) -> UserName {
  name = typed.over(db.names.get(user.id) else panic("every account has a name"))
  db.names.put(user.id, name)
  name
}

// The page calls this twice: the first call mails a code, and the second brings it. Without that, a
// stranger could take someone's address, and be given their records by staff who go by it. The
// function that's passed last runs in the transaction that adds the user. It can refuse them or
// save rows.
export mutation join(
  edit session: Session,
  name: UserName,
  email: Text,
  password: Password,
  code: Text?,
) by anyone {
  safe to repeat

  if not anyone_may_join { fail calls.forbidden("You need an invitation to join.") }
  account_mail.check_can_send()
  backend.sign_up_with_code(edit session, email, password, code, database, (draft, user) => {
    draft.state.names.insert(user.id, name)
  })
}

export mutation sign_in(edit session: Session, email: Text, password: Password) by anyone {
  safe to repeat

  backend.sign_in(edit session, email, password, database)
}

export mutation change_password(
  edit session: Session,
  user: User,
  old_password: Password,
  new_password: Password,
) {
  backend.change_password(edit session, user, old_password, new_password, database, (_, _) => {})
}
