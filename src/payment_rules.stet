// The rules about payments. For who may see one, see access.stet.
import server/saved_state { Checks, Tx }
import ./state { Actor, State }

pub fn check(actor: Actor, before: State, after: State, edit tx: Tx) {
  State { payments, .. } = after

  kept_payments = tx.keeps_rule(
    "only its grower enters or changes a payment",
    payments.all_old_rows(before.payments, payment => payment.owner == actor.id)
      and payments.all_new_values(before.payments, payment => payment.owner, id => id == actor.id),
  )
  proved require kept_payments
}

pub fn check_invariants(before: State, after: State, edit checks: Checks) {
  State { sales, payments, .. } = after
  is_growers = payments.all_changes(before.payments, (id, _, now) => {
    payment = now else return true
    sales.get(id)?.grower_id == payment.owner
  })

  kept_owners = checks.keeps_rule("a payment belongs to its sale's grower", is_growers)
  proved require kept_owners
}

pub spec fn is_valid(db: State) -> Bool {
  every id: Text {
    if db.payments.row(id) is some(payment) { db.sales.row(id)?.grower_id == payment.owner }
  }
}
