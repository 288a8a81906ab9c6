// One sale, log by log.
import fields
import locale
import extra/data_table { column }
import ../../share/grades { Grade }
import ../../share/receipt_lines { Line }
import ../../src/receipts { Summary }
import ./figures { Change, dimensions, rupiah }
import ./grade_mark { GradeMark }
import ./layout { Shell }
import ./sale_corrections { SaleCorrections }

view SaleScreen(id: Text) at "/sales/{id}" in Shell {
  live receipt = await Server.receipts.one(id)
  live canceled_lines = await Server.receipts.canceled_lines(id)
  live sale = @receipt.summary

  <title>"Sale to {@sale.buyer}"</title>
  <header>
    <hgroup>
      <h1>"Sale to " <a href="/buyers/{@sale.buyer_id}">{@sale.buyer}</a></h1>
      <p>"By {@sale.grower}, on {locale.date(@sale.day)}"</p>
    </hgroup>
    if @sale.canceled_by is none { <SaleCorrections receipt={@receipt}/> }
  </header>
  if @sale.canceled_by is some(name) {
    <p class="alert warning">
      "{name} canceled this sale, so it doesn't count toward the buyer's record."
    </p>
    if not @canceled_lines.is_empty() { <LinesTable lines={@canceled_lines} is_canceled={true}/> }
  } else {
    <SaleStats sale={@sale}/>
    <LinesTable lines={@receipt.lines}/>
  }
}

view SaleStats(sale: Summary) {
  <dl class="stats">
    <div><dt>"Logs downgraded"</dt><dd>"{sale.downgraded} of {sale.log_count}"</dd></div>
    if sale.worth is some(worth) {
      <div><dt>"Their list, at our grades"</dt><dd>{rupiah(worth.by_ours)}</dd></div>
      <div>
        <dt>"At their grades"</dt>
        <dd>{rupiah(worth.by_theirs)}</dd>
        <dd><Change amount={worth.change()}/></dd>
      </div>
    }
    if sale.is_own {
      <div><dt>"You were paid"</dt><dd>{sale.paid.map(rupiah) else "Not entered"}</dd></div>
    }
  </dl>
}

data Row { number: Int, dimensions: Text, ours: Grade, theirs: Grade, value: Int?, change: Int? }

Row is fields.Fields

fn Row.new(line: Line) -> Row {
  Line { number, measures, ours, theirs, worth } = line
  change = worth.map(it => it.change())
  Row { number, dimensions: dimensions(measures), ours, theirs, value: worth?.by_theirs, change }
}

view LinesTable(lines: [Line], is_canceled: Bool = false) {
  live columns = [
    column("number", "Log", width: 88),
    column("dimensions", "Diameter × length", sortable: false),
    column("ours", "Our grade"),
    column("theirs", "Their grade"),
    column("value", "At their grade", hidden: is_canceled),
    column("change", "Their grading", hidden: is_canceled),
  ]
  live table = data_table.table(lines.map(line => Row(line)), row => "{row.number}", @columns)

  <data_table.Table
    table={@table}
    label={if is_canceled { "Logs in the canceled sale" } else { "Logs sold" }}
  >
    view cell(row, field) {
      match field {
        "number" => <a href="/logs/{row.number}">"Log {row.number}"</a>
        "ours" => <GradeMark grade={row.ours}/>
        "theirs" => <GradeMark grade={row.theirs}/>
        "value" => "{row.value.map(rupiah) else "No price"}"
        "change" => <Change amount={row.change}/>
        else => "{@table.cell_text(row, field)}"
      }
    }
  </data_table.Table>
  <data_table.Footer table={@table}/>
}
