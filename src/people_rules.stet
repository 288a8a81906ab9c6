// The rules about people: their names, their invitations, and what a newcomer may change.
import server/saved_state { Tx }
import ./roles
import ./state { Actor, State }

pub fn check(actor: Actor, before: State, after: State, edit tx: Tx) {
  State { names, invitations, .. } = after

  only_own_name = names.all_changes(before.names, (member_id, _, _) => member_id == actor.id)
  tx.guard_rule(
    "only a manager can set someone else's name",
    only_own_name or actor.role == :manager,
  )

  // An account can change while no row here does, so this looks at them all.
  have_senders = invitations.all().values().all(it => is_serving_manager(tx, it.sender_id))
  tx.guard_rule("an invitation is open only while its sender is a manager", have_senders)
}

fn is_serving_manager(tx: Tx, id: Str) -> Bool {
  tx.members.get(id) is some(member)
    and roles.with_rank(member.role) == :manager
    and not member.disabled
}

// This covers a grower who has been made a newcomer again, and still has logs and sales.
pub fn keeps_newcomers_out(actor: Actor, before: State, after: State) -> Bool {
  actor.role != :newcomer
    or (after.logs.all_changes(before.logs, (_, _, _) => false)
      and after.sales.all_changes(before.sales, (_, _, _) => false)
      and after.payments.all_changes(before.payments, (_, _, _) => false))
}
