// A grower's own sales, or everyone's for the manager.
import fields
import locale
import time
import extra/data_table { column }
import ../../src/receipts { Summary }
import ./figures { Change, Payment, rupiah }
import ./layout { Shell }

data Row {
  id: Text,
  day: time.Date,
  buyer: Text,
  grower: Text,
  log_count: Int,
  downgraded: Int,
  change: Int?,
  paid: Int?,
  is_own: Bool,
  is_canceled: Bool,
}

Row is fields.Fields

fn Row.new(sale: Summary) -> Row {
  Summary { id, day, buyer, grower, log_count, downgraded, paid, is_own, .. } = sale
  change = sale.worth.map(worth => worth.change())
  is_canceled = sale.canceled_by is not none
  Row { id, day, buyer, grower, log_count, downgraded, change, paid, is_own, is_canceled }
}

view SalesScreen() at "/sales" in Shell {
  live sales = await Server.receipts.list()

  <title>"Sales"</title>
  <header>
    <hgroup><h1>"Sales"</h1><p>"What each buyer made of the logs, and what that cost."</p></hgroup>
    <a class="button primary" href="/sales/new">"Record a sale"</a>
  </header>
  <SalesTable rows={@sales.reversed().map(sale => Row(sale))}/>
}

view SalesTable(rows: List<Row>) {
  live columns = [
    column("buyer", "Buyer", filter: true),
    column("day", "Day"),
    column("grower", "Grower", hidden: rows.all(row => row.is_own)),
    column("log_count", "Logs"),
    column("downgraded", "Downgraded"),
    column("change", "Their grading"),
    column("paid", "Paid"),
  ]
  live table = data_table.table(rows, row => row.id, @columns, default_sort: "-day")

  <data_table.DataTable table={@table} label="Sales" empty="No sales have been recorded yet.">
    view cell(row, field) {
      match field {
        "buyer" => {
          <a class="row-link" href="/sales/{row.id}">{row.buyer}</a>
          if row.is_canceled { <span class="muted">" (canceled)"</span> }
        }
        "day" => "{locale.date(row.day)}"
        "change" => <Change amount={row.change}/>
        "paid" => <Payment paid={row.paid} is_own={row.is_own}/>
        else => "{@table.cell_text(row, field)}"
      }
    }
  </data_table.DataTable>
}
