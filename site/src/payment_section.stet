// What a buyer paid, beside what their list said at their own grades.
import fields
import locale
import time
import extra/data_table { column }
import ../../src/payments { PaymentRecord, Totals }
import ../../src/receipts { Summary }
import ./figures { Change, Payment, percent, rupiah }

pub view PaymentSection(record: PaymentRecord, sees_all_sales: Bool) {
  <section class="payments">
    <h2>"What they paid"</h2>
    <p class="muted">
      if sees_all_sales {
        "Everyone's sales are listed, but payments are private, so only yours are summed up."
      } else {
        "Only your own sales are here, since other people's are private."
      }
    </p>
    if record.latest.is_empty() {
      <p class="empty">"There's no sale to show."</p>
    } else {
      <SumOfSales totals={record.totals}/>
      <LatestSales sales={record.latest}/>
    }
  </section>
}

view SumOfSales(totals: Totals) {
  live gap = (totals.paid - totals.due).abs()

  <p class="sum">
    if totals.sale_count == 0 {
      "There's nothing to sum up, since no sale of yours has both a due and a payment."
    } else {
      "For {totals.sale_count.with_noun("sale", "sales")}, you were paid "
      <span>{rupiah(totals.paid)}</span> " of " <span>{rupiah(totals.due)}</span> " due. That's "
      if totals.paid == totals.due {
        <strong class="success">"paid in full"</strong> "."
      } else {
        is_short = totals.paid < totals.due
        <strong class={if is_short { "danger" } else { "success" }}>
          "{rupiah(@gap)} {if is_short { "short" } else { "over" }}"
        </strong>
        ", or {percent(@gap, totals.due)}."
      }
    }
    if uncounted_sales(totals) is some(sales) { " This leaves out {sales}." }
  </p>
}

fn uncounted_sales(totals: Totals) -> Text? {
  match (totals.without_due, totals.without_payment) {
    (0, 0) => none
    (no_due, 0) => "{no_due.with_noun("sale", "sales")} with no due"
    (0, unpaid) => "{unpaid.with_noun("sale", "sales")} with no payment yet"
    (no_due, unpaid) => "{no_due.with_noun("sale", "sales")} with no due, and {unpaid.with_commas()} more with no payment yet"
  }
}

data Row {
  id: Text,
  day: time.Date,
  log_count: Int,
  due: Int?,
  paid: Int?,
  difference: Int?,
  is_own: Bool,
}

Row is fields.Fields

fn Row.new(sale: Summary) -> Row {
  Summary { id, day, log_count, paid, is_own, .. } = sale
  Row { id, day, log_count, due: sale.worth?.by_theirs, paid, difference: difference(sale), is_own }
}

fn difference(sale: Summary) -> Int? { (try sale.paid) - (try sale.worth).by_theirs }

view LatestSales(sales: [Summary]) {
  live columns = [
    column("day", "Latest sales", sortable: false),
    column("log_count", "Logs", sortable: false),
    column("due", "Due at their grades", sortable: false),
    column("paid", "Paid", sortable: false),
    column("difference", "Difference", sortable: false),
  ]
  live table = data_table.table(sales.map(sale => Row(sale)), row => row.id, @columns)

  <data_table.Table table={@table} label="Latest sales">
    view cell(row, field) {
      match field {
        "day" => <a class="row-link" href="/sales/{row.id}">{locale.date(row.day)}</a>
        "due" => "{row.due.map(rupiah) else "–"}"
        "paid" => <Payment paid={row.paid} is_own={row.is_own}/>
        "difference" => <Change amount={row.difference} if_zero="No difference"/>
        else => "{@table.cell_text(row, field)}"
      }
    }
  </data_table.Table>
}
