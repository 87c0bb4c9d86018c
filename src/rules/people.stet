// The rules for people's names, their invitations and their mail.
part of state

fn check_people_rules(before: State, after: State, edit tx: saved_state.Tx) {
  is_supervisor = roles.is_supervisor(tx.role)
  kept_own_name = tx.keeps_rule(
    "only a supervisor can set someone else's name",
    is_supervisor or after.names.all_changes(before.names, (id, _, _) => id == tx.user_id),
  )
  proved require kept_own_name

  kept_senders = tx.keeps_rule(
    "an invitation is saved under the supervisor who sent it, and only another revives it",
    after.invitations.all_changes(before.invitations, (id, old_row, new_row) => match new_row {
      some(:sent_by(sender_id)) => is_supervisor and sender_id == tx.user_id
      some(:ended) => true
      none => id == tx.user_id and old_row is not some(:ended)
    }),
  )
  proved require kept_senders

  tx.guard_rule(
    "an invitation ends with its sender's time as a supervisor, and nobody then joins on it",
    are_invitations_sound(after.invitations, tx.members),
  )

  tx.guard_rule(
    "nothing that anyone does drops mail that's waiting",
    tx.user_id == ""
      or after.outbox.all_changes(before.outbox, (_, _, notice) => notice is not none),
  )
}

// This walks every row, since a change to the accounts alone could break it.
fn are_invitations_sound(invitations: Invitations, accounts: members.Members) -> Bool {
  invitations.all().to_list().all(((id, invitation)) => match invitation {
    :sent_by(sender_id) => accounts.get(sender_id) is some(sender)
      and roles.is_supervisor(sender.role)
      and not sender.disabled
    :ended => accounts.get(id)?.invited == true
  })
}
