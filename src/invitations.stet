// Who sent each invitation, so that it ends if they're removed or made staff.
import error
import server/backend { Tx }
import server/jobs { Queue }
import server/members { Member, Members }
import server/rules
import ./roles { Supervisor }
import ./state { database, Invitations }

// Call this before someone is removed or made staff. It does nothing unless they're a supervisor.
pub fn end_those_from(
  supervisor: Supervisor,
  edit invitations: Invitations,
  edit tx: Tx,
  sender_id: Str,
) {
  sender = tx.members.get(sender_id) else return
  if not roles.is_supervisor(sender.role) { return }
  for guest in guests(tx.members) {
    // If the sender was never saved, it may have been them.
    if invitations.get(guest.id) is some(known) and known != :sent_by(sender.id) { continue }
    invitations.put(guest.id, :ended)

    // These end their link, any that's yet to be mailed, and their right to ask for another.
    members.ResetMails {}.remove_for(edit tx, guest.id)
    members.end_sessions(edit tx, guest.id, members.as_staff(supervisor), database)
  }
}

// An earlier release didn't save who sent an invitation, so a supervisor whom it removed may have.
pub fn end_those_left_by_earlier_releases() {
  database.change(rules.no_caller(), (db, tx) => {
    if not tx.members.list().items.any(it => it.disabled and roles.is_supervisor(it.role)) {
      return
    }

    for guest in guests(tx.members) {
      if not db.invitations.has(guest.id) { db.invitations.put(guest.id, :ended) }
    }
  })
}

fn guests(accounts: Members) -> List<Member> { accounts.list().items.filter(it => it.invited) }

// Call this in the change that sets someone's password by a link, whichever link it is.
pub fn accept_any(edit invitations: Invitations, person_id: Str) {
  claim fails == ((old invitations).row(person_id) is some(:ended))

  if invitations.get(person_id) is some(:ended) {
    fail error.forbidden("That invitation has ended. Ask a supervisor to invite you again.")
  }

  invitations.remove(person_id)
}
