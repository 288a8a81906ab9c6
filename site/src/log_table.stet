// A list of logs that can be sorted and searched.
import fields
import extra/data_table { FilterOption, column }
import ../../share/grades { Grade }
import ../../share/timber { Measures }
import ../../src/logs { ListedLog, LogFacts }
import ./figures { cubic_meters, dimensions }
import ./grade_mark { GradeMark }

table Status | label: Str               | tone: Literal {
  waiting    | "Waiting for the grader" | "warning"
  ready      | "Ready to sell"          | "success"
  sold       | "Sold"                   | "muted"
}

Status is fields.Fields

data Row {
  number: Int,
  grower: Text,
  measures: Measures,
  volume: Int,
  grade: Grade?,
  status: Status,
}

Row is fields.Fields

fn Row.new(log: ListedLog) -> Row {
  LogFacts { number, measures, grade } = log.facts
  Row {
    number,
    grower: log.grower,
    measures,
    volume: measures.volume(),
    grade,
    status: status_of(log),
  }
}

fn status_of(log: ListedLog) -> Status {
  if log.is_sold { :sold } else if log.facts.grade is none { :waiting } else { :ready }
}

fn option(value: Str, label: Str) -> FilterOption { FilterOption { value, label } }

pub view LogTable(logs: [ListedLog], empty: Str, shows_growers: Bool = false) {
  live columns = [
    column("number", "Log", width: 88),
    if shows_growers {
      column("grower", "Grower", filter: true)
    } else {
      column("status", "Status", options: Status.all.map(it => option(it.name, it.label)))
    },
    column("grade", "Our grade", options: Grade.all.map(it => option(it.name, it.letter))),
    column("measures.diameter", "Diameter × length", searchable: false),
    column("volume", "Volume", searchable: false),
  ]
  live table = data_table.table(
    logs.map(log => Row(log)),
    row => "{row.number}",
    @columns,
    default_sort: "-number",
  )

  <data_table.DataTable table={@table} label="Logs" empty={empty}>
    view cell(row, field) {
      match field {
        "number" => <a class="row-link" href="/logs/{row.number}">"Log {row.number}"</a>
        "status" => <span class="status {row.status.tone}">{row.status.label}</span>
        "grade" => if row.grade is some(grade) { <GradeMark grade={grade}/> } else { "–" }
        "measures.diameter" => "{dimensions(row.measures)}"
        "volume" => "{cubic_meters(row.volume)}"
        else => "{@table.cell_text(row, field)}"
      }
    }
  </data_table.DataTable>
}
