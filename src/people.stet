// What the clerk does to other people's accounts. A clerk can demote or remove another, as at a
// handover, but not themselves, so one is always left.
//
// Nothing here sets a password or an address, since whoever can do that can sign in as anyone.
// People choose their own passwords, by a link that's mailed to them.
import calls { Edit }
import server/backend { After, Staff, Tx }
import server/members
import server/password_reset
import ./account_mail
import ./model { Person, Profile }
import ./roles { Role }
import ./state { database, State }

// If the role went to whoever came first, a stranger could take over a new server. If no clerk can
// sign in, a new ADMIN_EMAIL adds another, who can then remove the old one.
pub fn add_first_clerk() {
  members.add_admin_from_env_with(
    "ADMIN_EMAIL",
    "ADMIN_PASSWORD",
    database,
    Role.clerk.rank(),
    (draft, clerk) => {
      draft.state.people.insert(clerk.id, Person {
        profile: Profile { name: "Clerk" },
        role: :clerk,
      })
    },
  )
}

pub data Account {
  key id: Text,
  profile: Profile,
  email: Text,
  role: Role,
  is_invited: Bool,
  has_left: Bool,
  is_mine: Bool,
}

export query list(clerk: Staff) -> List<Account> {
  database.members().list().items.filter_map(account => {
    Person { profile, role, has_left } = try database.state().people.get(account.id)
    Account {
      id: account.id,
      profile,
      email: account.name,
      role,
      is_invited: account.invited,
      has_left,
      is_mine: account.id == clerk.id,
    }
  })
}

// Adds someone, and mails them a link. Until they've used it, inviting them again sends a new one.
// Checking the mail settings needs a port, which a transaction can't use. So this returns `After`,
// and Invitation's `save` is the transaction.
export mutation invite(
  _clerk: Staff,
  profile: Profile,
  email: Text,
  role: Role,
) -> After<Invitation, ()> {
  account_mail.check_can_send()
  After(Invitation { profile, email, role })
}

data Invitation { profile: Profile, email: Text, role: Role }

Invitation is backend.Change {
  fn save(self, clerk: Staff, edit db: State, edit tx: Tx) {
    invited = password_reset.invite(edit tx, @email, members.as_staff(clerk), database)
    members.set_role(edit tx, invited.id, @role.rank(), members.as_staff(clerk), database)
    db.people.put(invited.id, Person { profile: @profile, role: @role, has_left: invited.disabled })
  }
}

// Removes someone who hasn't accepted, which ends their link and frees their address.
export mutation cancel_invitation(clerk: Staff, edit db: State, edit tx: Tx, id: Text) {
  members.withdraw_invitation(edit tx, id, members.as_staff(clerk), database)
  db.people.remove(id)
}

export mutation update(_clerk: Staff, edit db: State, id: Text, change: Edit<Profile>) -> Profile {
  claim if succeeds and (old db).people.row(id) is some(was) {
    db.people.row(id) == Person { ..was, profile: result }
  }

  saved = find(db, id)
  profile = change.over(saved.profile)
  db.people.put(id, Person { ..saved, profile })
  profile
}

export mutation set_role(clerk: Staff, edit db: State, edit tx: Tx, id: Text, role: Role) {
  claim if succeeds and (old db).people.row(id) is some(was) {
    db.people.row(id) == Person { ..was, role }
  }

  members.set_role(edit tx, id, role.rank(), members.as_staff(clerk), database)
  db.people.put(id, Person { ..find(db, id), role })
}

// Someone who has left is signed out and can't sign in. Their questions and their turns are kept.
export mutation set_left(clerk: Staff, edit db: State, edit tx: Tx, id: Text, has_left: Bool) {
  claim if succeeds and (old db).people.row(id) is some(was) {
    db.people.row(id) == Person { ..was, has_left }
  }

  if has_left {
    members.disable(edit tx, id, members.as_staff(clerk), database)
  } else {
    members.enable(edit tx, id, members.as_staff(clerk), database)
  }

  db.people.put(id, Person { ..find(db, id), has_left })
}

pub fn find(db: State, id: Str) -> Person {
  db.people.get(id) else fail calls.not_found("That person is no longer on the list.")
}
