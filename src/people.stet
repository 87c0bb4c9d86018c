// What supervisors do to other people's accounts. They can demote or remove each other, but nobody
// can change their own, so a supervisor is always left.
//
// Nothing here sets a password or an address, since whoever can do that can sign in as anyone.
// People choose their own passwords, by a link that's mailed to them.
import fields
import server/backend { After, Tx }
import server/members
import server/password_reset
import ./account_mail
import ./invitations
import ./places
import ./roles
import ./roles { Role, Supervisor }
import ./state { database, State, UserName }

// If the role went to whoever came first, a stranger could take over a new server. If no supervisor
// can sign in, a new ADMIN_EMAIL adds another, who can then remove the old ones.
pub fn add_first_supervisor() {
  members.add_admin_from_env_with(
    "ADMIN_EMAIL",
    "ADMIN_PASSWORD",
    database,
    Role.supervisor.rank(),
    (draft, first) => { draft.state.names.insert(first.id, "Supervisor") },
  )
}

pub data Person {
  key id: Text,
  name: Text,
  email: Text,
  role: Role,
  is_invited: Bool,
  needs_new_invitation: Bool,
  has_left: Bool,
  is_me: Bool,
}

pub Person is fields.Fields

export query list(supervisor: Supervisor) -> List<Person> {
  database.members().list().items.map(member => Person {
    id: member.id,
    name: database.state().name_of(member.id),
    email: member.name,
    role: roles.with_rank(member.role),
    is_invited: member.invited,
    needs_new_invitation: database.state().invitations.get(member.id) is some(:ended),
    has_left: member.disabled,
    is_me: member.id == supervisor.id,
  })
}

// Adds someone, and mails them a link. Until they've used it, inviting them again sends a new one.
// Checking the mail settings needs a port, which a transaction can't use. So this returns `After`,
// and `Inviting.save` is the transaction.
export mutation invite(
  _: Supervisor,
  name: UserName,
  email: Text,
  role: Role,
) -> After<Inviting, ()> {
  account_mail.check_can_send()
  After(Inviting { name, email, role })
}

data Inviting { name: UserName, email: Text, role: Role }

Inviting is backend.Change {
  fn save(self, supervisor: Supervisor, edit db: State, edit tx: Tx) {
    member = password_reset.invite(edit tx, @email, members.as_staff(supervisor), database)

    // This comes first, since making them staff may end the invitations that have no sender.
    db.invitations.put(member.id, :sent_by(tx.user_id))
    give_role(supervisor, edit db, edit tx, member.id, @role)
    db.names.put(member.id, @name)
  }
}

export mutation set_role(
  supervisor: Supervisor,
  edit db: State,
  edit tx: Tx,
  id: Text,
  role: Role,
) {
  give_role(supervisor, edit db, edit tx, id, role)
}

fn give_role(supervisor: Supervisor, edit db: State, edit tx: Tx, id: Str, role: Role) {
  if role is :staff {
    invitations.end_those_from(supervisor, edit db.invitations, edit tx, id)
  }

  members.set_role(edit tx, id, role.rank(), members.as_staff(supervisor), database)
}

// For someone who has left. They're signed out and can't sign in, and their record stays.
export mutation remove(supervisor: Supervisor, edit db: State, edit tx: Tx, id: Text) {
  claim if succeeds { places.has_released(db, old db, id, tx.user_id, old tx.now) }

  invitations.end_those_from(supervisor, edit db.invitations, edit tx, id)
  members.disable(edit tx, id, members.as_staff(supervisor), database)
  places.release_all(edit db, edit tx, id)
}

export mutation bring_back(supervisor: Supervisor, edit _db: State, edit tx: Tx, id: Text) {
  members.enable(edit tx, id, members.as_staff(supervisor), database)
}
