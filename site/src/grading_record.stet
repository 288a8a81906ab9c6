// A buyer's grading record, as a summary and as a table.
import fields
import extra/data_table { column }
import ../../share/grades { Grade, Shift }
import ../../share/pattern { Pattern }
import ./figures { percent }
import ./grade_mark { GradeMark }

const worst_first: [Shift] = [:down, :kept, :up]

table word_for(shift: Shift) -> Str {
  :down => "downgraded"
  :kept => "kept"
  :up   => "raised"
}

pub view RecordSummary(pattern: Pattern) {
  live total = pattern.total()

  <div class="record">
    if @total == 0 {
      <p class="muted">"No sales to this buyer have been recorded yet."</p>
    } else {
      <p class="headline">
        <strong>{percent(pattern.moved(:down), @total)}</strong>
        " of {@total.with_noun("log", "logs")} downgraded"
      </p>
      <div class="bar" aria-hidden="true">
        for shift in worst_first if pattern.moved(shift) > 0 {
          <span class="shift-{shift.name}" style.flex-grow="{pattern.moved(shift)}"></span>
        }
      </div>
      <p class="legend">
        for shift in worst_first {
          <small class="shift-{shift.name}">"{pattern.moved(shift)} {word_for(shift)}"</small>
        }
      </p>
    }
  </div>
}

data Row { ours: Grade, bought: Int }

Row is fields.Fields

pub view PatternTable(pattern: Pattern) {
  live rows = Grade.all.map(ours => Row { ours, bought: pattern.counts(ours).total() })
  live columns = [
    column("ours", "Ours", sortable: false),
    column("bought", "Logs", sortable: false),
  ] + Grade.all.map(it => column(it.name, "→ {it.letter}", numeric: true, has_data: false))
  live table = data_table.table(@rows, row => Text(row.ours.name), @columns)

  <data_table.Table
    table={@table}
    label="Their grades for each of ours"
    cards={false}
    class="pattern"
  >
    view cell(row, field) {
      if Grade.from_name(field) is some(theirs) {
        <Share
          count={pattern.counts(row.ours).called(theirs)}
          total={row.bought}
          shift={grades.shift(row.ours, theirs)}
        />
      } else if field == "ours" {
        <GradeMark grade={row.ours}/>
      } else {
        "{row.bought}"
      }
    }
  </data_table.Table>
}

view Share(count: Int, total: Int, shift: Shift) {
  if count == 0 {
    <span class="muted">"–"</span>
  } else {
    <span class="share shift-{shift.name}">
      {percent(count, total)}
      <small>" ({count})"</small>
    </span>
  }
}
