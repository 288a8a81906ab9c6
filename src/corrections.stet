// Putting a recorded sale right. Neither of these unlocks the cooperative's grades.
import calls { Edit, Seen }
import server/backend { User }
import server/private_rows { Private }
import ./access
import ./receipts { Receipt }
import ./sales { Correction, Verdict }
import ./sold_logs { logs_to_cancel }
import ./state { Payment, Sale, State, TeakLog }

export mutation correct(
  user: User,
  edit db: State,
  id: Text,
  change: Edit<Correction>,
) -> Correction {
  // What's saved is what the grower typed.
  claim if succeeds { Edit<Correction>.over returned result }
  claim if succeeds { access.own_payment(db, user, id) == result.paid }
  claim if succeeds {
    every verdict in result.verdicts {
      db.logs.row(verdict.number)?.sold()?.grade == verdict.theirs
    }
  }

  sale = access.sale(db, user, id, :correct)
  receipt = Receipt(db, user, id, sale)
  saved = Correction(receipt.lines, receipt.summary.paid)
  corrected = change.over(saved)
  if not differ_only_in_their_grades(corrected.verdicts, saved.verdicts) {
    fail calls.invalid("Only the buyer's grades and the payment can be corrected.")
  }

  spec verdicts = corrected.verdicts
  for done, verdict in corrected.verdicts {
    invariant every earlier in verdicts[..done] {
      db.logs.row(earlier.number)?.sold()?.grade == earlier.theirs
    }

    var log = sold_log(db, id, sale, verdict.number)
    if edit log.fate is :sold(sold) { sold.grade = verdict.theirs }
    db.logs.put(verdict.number, log)
  }

  if db.payments.get(id) is some(earlier) and earlier.owner != user.id {
    panic("a payment belongs to its sale's grower")
  }

  db.payments.remove(id)
  if corrected.paid is some(amount) { db.payments.insert(id, Private(user.id, Payment { amount })) }
  corrected
}

fn differ_only_in_their_grades(corrected: [Verdict], saved: [Verdict]) -> Bool {
  claim if result {
    corrected.size == saved.size
      and every i, verdict in corrected { verdict.number == saved[i].number }
  }

  if corrected.size != saved.size { return false }
  for i, verdict in corrected {
    if verdict != (Verdict { ..saved[i], theirs: verdict.theirs }) { return false }
  }

  true
}

// The sale stays listed, so that its grower can see who canceled it, and what was in it.
export mutation cancel(user: User, edit db: State, seen: Seen<Receipt>) {
  claim if succeeds {
    every number: Int {
      db.logs.row(number)?.sold()?.sale_id != seen.value.summary.id
    }
  }

  id = seen.value.summary.id
  sale = access.sale(db, user, id, :cancel)
  seen.check_unchanged(Receipt(db, user, id, sale))
  db.canceled_logs.insert(id, logs_to_cancel(db, id))
  db.sales.put(id, Sale { ..sale, canceler_id: user.id })
  access.check_cancellations(db, user)
  numbers = db.logs.all_with_key(it => it.sale, id).keys()
  for done, number in numbers {
    invariant every other: Int {
      if db.logs.row(other)?.sold()?.sale_id == id {
        any i in done..numbers.size { numbers[i] == other }
      }
    }

    db.logs.put(number, TeakLog { ..sold_log(db, id, sale, number), fate: :sale_canceled })
  }

  // So the index, which `State.invariants` counts, has nothing left under this sale.
  spec left = db.logs.rows_with(it => it.sale, id)
  prove if left.size() > 0 { db.logs.row(left.keys()[0])?.sold()?.sale_id == id }
  prove left.size() == 0
}

fn sold_log(db: State, id: Str, sale: Sale, number: Int) -> TeakLog {
  if db.logs.get(number) is some(log)
      and log.sold()?.sale_id == id
      and log.sold()?.buyer_id == sale.buyer_id
      and log.grower_id == sale.grower_id
      and log.grade() is not none {
    return log
  }

  panic("a sale has only graded logs, of its own grower and buyer")
}
