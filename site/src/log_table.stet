// A list of logs that can be sorted and searched.
import fields
import extra/data_table { column }
import ../../src/logs { ListedLog, LogFacts }
import ./figures { cubic_meters, dimensions }

data Row { number: Int, dimensions: Text, volume: Int }

Row is fields.Fields

fn Row.new(log: LogFacts) -> Row {
  Row { number: log.number, dimensions: dimensions(log.measures), volume: log.measures.volume() }
}

pub view LogTable(logs: [ListedLog], empty: Str) {
  live columns = [
    column("number", "Log"),
    column("dimensions", "Diameter × length", searchable: false),
    column("volume", "Volume", searchable: false),
  ]
  live table = data_table.table(
    logs.map(log => Row(log.facts)),
    row => "{row.number}",
    @columns,
    default_sort: "-number",
  )

  <data_table.DataTable table={@table} label="Logs" empty={empty}>
    view cell(row, field) {
      match field {
        "number" => "Log {row.number}"
        "volume" => "{cubic_meters(row.volume)}"
        else => "{@table.cell_text(row, field)}"
      }
    }
  </data_table.DataTable>
}
