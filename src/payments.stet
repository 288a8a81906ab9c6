// Whether a buyer pays what their list says. This has only what the user's own receipts show, since
// even a total with no names would give away a payment by how it changed.
import server/backend { User }
import ./access
import ./receipts { Receipt, Summary }
import ./sight
import ./state { Sale, State }

const most_listed = 5

// These cover the user's own sales, whether or not they're listed.
pub data Totals {
  // Those that have both a due and a payment.
  sale_count: Int,
  paid: Int,
  due: Int,

  // The rest. One that has neither is only counted as having no due.
  without_due: Int = 0,
  without_payment: Int = 0,
}

pub data PaymentRecord { latest: List<Summary>, totals: Totals }

export query by_buyer(user: User, db: State, id: Text) -> PaymentRecord {
  claim succeeds == (sight.is_member(user) and db.buyers.row(id) is not none)
  claim if succeeds { are_latest(result.latest, sales_to(db, user, id)) }
  claim if succeeds { are_totals(result.totals, sales_to(db, user, id)) }

  // None of the user's own sales goes unmentioned, and nobody else's is counted.
  claim if succeeds and db.is_valid() {
    result.totals.sale_count + result.totals.without_due + result.totals.without_payment
      == sales_to(db, user, id).count(sale => db.sales.row(sale.id)?.grower_id == user.id)
  }

  // Nobody is shown a sale that they may not see, or a payment that isn't theirs.
  claim if succeeds {
    every sale in result.latest {
      sight.sees_sale(user, db.sales.row(sale.id))
        and (sale.paid is none or db.payments.row(sale.id)?.owner == user.id)
    }
  }

  _ = access.buyer(db, user, id, :take_part)
  sales = sales_to(db, user, id)
  PaymentRecord { latest: latest_of(sales), totals: totals_of(sales) }
}

// The sales to this buyer that still stand, and that the user may see.
pub fn sales_to(db: State, user: User, buyer_id: Str) -> List<Summary> {
  claim succeeds == sight.is_member(user)
  claim if succeeds {
    every id: Text {
      is_wanted(user, db.sales.row(id), buyer_id) == any summary in result { summary.id == id }
    }
  }

  claim if succeeds {
    every summary in result {
      db.sales.row(summary.id) is some(sale)
        and summary == Receipt(db, user, summary.id, sale).summary
    }
  }

  claim if succeeds { are_distinct(result) }
  claim if succeeds {
    every summary in result {
      summary.is_own == (db.sales.row(summary.id)?.grower_id == user.id)
    }
  }

  claim if succeeds and db.is_valid() {
    every summary in result { summary.is_own or summary.paid is none }
  }

  // The steps follow the ids through the filter: they stay in order, and no wanted one is lost.
  seen = access.sales(db, user)
  prove every i, row in seen {
    every j in 0..i { seen[j].0 < row.0 }
  }

  wanted = seen.filter(((_, sale)) => sale.buyer_id == buyer_id and sale.canceler_id is none)
  prove every i, row in wanted {
    every j in 0..i { wanted[j].0 < row.0 }
  }

  prove every id: Text {
    if is_wanted(user, db.sales.row(id), buyer_id) {
      any row in seen { row.0 == id }
    }
  }

  prove every id: Text {
    if is_wanted(user, db.sales.row(id), buyer_id) {
      any row in wanted { row.0 == id }
    }
  }

  summaries = wanted.map(((id, sale)) => Receipt(db, user, id, sale).summary)
  prove every i, row in wanted { summaries[i].id == row.0 }
  summaries
}

// A sale that was recorded later has a later id.
fn latest_of(sales: [Summary]) -> List<Summary> {
  proved require are_distinct(sales)
  claim are_latest(result, sales)

  var latest = sales.sorted_by(sale => (sale.day, sale.id[..])).reversed()
  latest.truncate(most_listed)
  latest
}

fn totals_of(sales: [Summary]) -> Totals {
  claim are_totals(result, sales)
  claim if every sale in sales { sale.is_own or sale.paid is none } {
    result.sale_count + result.without_due + result.without_payment == sales.count(it => it.is_own)
  }

  var totals = Totals { sale_count: 0, paid: 0, due: 0 }
  for sale in sales {
    if sale.is_own and sale.worth is none { totals.without_due += 1 }
    if sale.is_own and sale.worth is not none and sale.paid is none { totals.without_payment += 1 }
    (some(paid), some(worth)) = (sale.paid, sale.worth) else continue
    totals.sale_count += 1
    totals.paid += paid
    totals.due += worth.by_theirs
  }

  totals
}

// ## What the claims compare with

spec fn is_wanted(user: User, sale: Sale?, buyer_id: Str) -> Bool {
  sight.sees_sale(user, sale) and sale?.buyer_id == buyer_id and sale?.canceler_id is none
}

spec fn are_distinct(sales: [Summary]) -> Bool {
  every i, sale in sales {
    every j in 0..i { sales[j].id != sale.id }
  }
}

spec fn is_no_later(sale: Summary, other: Summary) -> Bool {
  sale.day < other.day or (sale.day == other.day and sale.id <= other.id)
}

spec fn are_latest(listed: [Summary], sales: [Summary]) -> Bool {
  listed.size == min(5, sales.size)
    and are_distinct(listed)
    and (every i, sale in listed {
      sales.has(sale) and every j in 0..i { is_no_later(sale, listed[j]) }
    })
    and every sale in sales {
      listed.has(sale) or every shown in listed { is_no_later(sale, shown) }
    }
}

spec fn are_totals(totals: Totals, sales: [Summary]) -> Bool {
  counted = sales.filter(it => it.paid is not none and it.worth is not none)
  totals.sale_count == counted.size
    and totals.paid == counted.sum(it => it.paid else 0)
    and totals.due == counted.sum(it => it.worth?.by_theirs else 0)
    and totals.without_due == sales.count(it => it.is_own and it.worth is none)
    and totals.without_payment
      == sales.count(it => it.is_own and it.worth is not none and it.paid is none)
}
