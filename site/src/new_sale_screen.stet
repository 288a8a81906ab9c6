// Where a grower records a sale, and the grade that the buyer gave each log.
import drafts
import editing { Draft }
import router
import time
import ../../share/grades { Grade, HistoryPoint }
import ../../src/buyers { BuyerReport }
import ../../src/logs { ReadyLog }
import ../../src/sales { Verdict }
import ../../src/selling { LogToSell, Sighting, Terms }
import ../../src/state { Amount, Name }
import ./figures { dimensions }
import ./grade_mark { GradeMark, GradePicker }
import ./layout { Field, Shell }
import ./rupiah_field { PaymentField }
import ./today

view NewSaleScreen(buyer: Text = "") at "/sales/new" in Shell {
  live ready = await Server.logs.ready()
  live reports = await Server.buyers.list()

  <title>"Record a sale"</title>
  <header>
    <hgroup>
      <h1>"Record a sale"</h1>
      <p>"Every sale that you record makes the estimates better for all of us."</p>
    </hgroup>
  </header>
  if @ready.is_empty() {
    <div class="empty">
      <p>"You have no graded logs to sell."</p>
      <a class="button" href="/logs">"Go to my logs"</a>
    </div>
  } else {
    <SaleForm ready={@ready} reports={@reports} buyer_id={buyer}/>
  }
}

// How many grades a log had been given when the grower last pressed one of its buttons.
data Press { key number: Int, grades_seen: HistoryPoint }

// A verdict keeps its log as that was shown, so the server refuses the sale if the log has changed.
// Its `ours` is the log's latest grade, since the day may still change.
data Entry {
  verdicts: List<Verdict>,
  buyer_id: Text,
  day: time.Date,
  paid: Amount?,

  // One that cleared a grade stays too, so the draft is still edited, and keeps its day.
  presses: List<Press>,
}

view SaleForm(ready: [ReadyLog], reports: [BuyerReport], buyer_id: Str) {
  // No grade is filled in beforehand, since a default would flatter the buyer. The preset follows
  // today until the draft is edited.
  var draft = Draft<Entry>.blank().preset((edit new) => {
    new.buyer_id.set(buyer_id)
    new.day.set(today.date)
  })

  live verdicts = @draft.verdicts.filter_map(it => it.value())
  live grades_seen = by_number(@draft.presses.filter_map(it => it.value()))
  live gone = @verdicts.filter(verdict => not ready.any(log => log.number == verdict.number))
  live day = @draft.day.value() else today.date
  live regraded = ready.filter(log => {
    grade_on(log, @day) is some(ours)
      and ours != log.grade
      and @verdicts.any(it => it.number == log.number)
  })

  // A plan's link has the numbers of its part's logs.
  live planned = Set.of(router.fragment().split('.').list().filter_map(it => it.to_int()))
  live planned_buyer = reports.first_where(report => report.id == buyer_id)?.details.name

  fn leave_out(number: Int) { @draft.verdicts.retain(it => it.number.value() != number) }

  // A second press takes the log out of the sale.
  fn pick(log: ReadyLog, theirs: Grade) {
    is_second_press = @verdicts.has(verdict_on(log, theirs)) and has_kept_grade(log, @grades_seen)
    grade_count = HistoryPoint.of(log.history.size) else panic("a ready log is graded")
    @draft.presses.retain(it => it.number.value() != log.number)
    @draft.presses.push(Draft.of(Press { number: log.number, grades_seen: grade_count }))
    leave_out(log.number)
    if not is_second_press { @draft.verdicts.push(Draft.of(verdict_on(log, theirs))) }
  }

  <form
    class="wide-form"
    edits={edit @draft}
    key={1}
    on.submit={
      id = await record(ready, form)
      form.reset()
      router.push("/sales/{id}")
    }
  >
    <drafts.Autosave name="sale"/>
    <div class="columns">
      <section class="wide">
        <h2>"What grade did the buyer give?"</h2>
        <p class="muted">"Leave a log blank if it wasn't sold. Press a grade again to clear it."</p>
        <ul class="list">
          for verdict in @gone {
            <GoneRow number={verdict.number} on.leave_out={leave_out(verdict.number)}/>
          }
          for log in ready.sorted_by(it => not @planned.has(it.number)) {
            <LogRow
              log={log}
              ours={grade_on(log, @day)}
              verdict={@verdicts.first_where(it => it.number == log.number)}
              is_regraded={not has_kept_grade(log, @grades_seen)}
              planned_for={if @planned.has(log.number) { @planned_buyer } else { none }}
              on.pick={pick(log, value)}
            />
          }
        </ul>
      </section>
      <section class="card stack stays-in-view">
        <TermsFields reports={reports} entry={edit @draft}/>
        // A half-entered sale that's brought back may be to another buyer.
        if not @planned.is_empty()
            and @draft.buyer_id.text() != buyer_id
            and @planned_buyer is some(name) {
          <small class="warning" role="status">
            "The marked logs were planned for {name}, who isn't chosen."
          </small>
        }
        // On a phone, the logs have scrolled away by the time that the day is chosen.
        if not @regraded.is_empty() {
          <small role="status">
            "For {@regraded.size.with_noun("log", "logs")}, our grade on that day will count, and not the latest."
          </small>
        }
        <button class="primary">"Record sale of {@verdicts.size.with_noun("log", "logs")}"</button>
        <small class="muted">
          "This locks our grade for those logs. Only you will see the payment."
        </small>
      </section>
    </div>
  </form>
}

fn record(ready: [ReadyLog], entry: Entry) -> Text {
  Entry { verdicts, buyer_id, day, paid, presses } = entry
  grades_seen = by_number(presses)
  logs = verdicts.map(verdict => {
    Verdict { number, measures, ours: latest, theirs, .. } = verdict
    seen = Sighting { measures, latest, point: point_seen(number, grades_seen) }
    on_day = ready.find_where(it => it.number == number).map(i => grade_on(ready[i], day) else latest)
    LogToSell { number, seen, ours: on_day else latest, theirs }
  })

  await Server.selling.record(logs, Terms { buyer_id, day, paid })
}

fn by_number(presses: [Press]) -> Map<Int, HistoryPoint> {
  Map.of(presses, press => (press.number, press.grades_seen))
}

// A draft from an earlier release has no presses, so it may be from as early as the first grade.
fn point_seen(number: Int, grades_seen: Map<Int, HistoryPoint>) -> HistoryPoint {
  grades_seen.get(number) else 1
}

fn has_kept_grade(log: ReadyLog, grades_seen: Map<Int, HistoryPoint>) -> Bool {
  grades.is_unchanged_since(log.history.map(it => it.grade), point_seen(log.number, grades_seen))
}

// The grade that a sale on that day would count. The server refuses any other.
fn grade_on(log: ReadyLog, day: time.Date) -> Grade? {
  log.history.last_where(it => it.day <= day)?.grade
}

fn verdict_on(log: ReadyLog, theirs: Grade) -> Verdict {
  Verdict { number: log.number, measures: log.measures, ours: log.grade, theirs }
}

// `ours` is the log's grade on the chosen day, and `is_regraded` is since the verdict was chosen.
view LogRow(
  log: ReadyLog,
  ours: Grade?,
  verdict: Verdict?,
  is_regraded: Bool,
  planned_for: Name?,
  on.pick: Grade,
) {
  live has_changed =
    verdict is some(chosen) and (is_regraded or chosen != verdict_on(log, chosen.theirs))

  <li>
    <GradeMark grade={ours else log.grade}/>
    <div>
      "Log {log.number}"
      <small>{dimensions(log.measures)}</small>
      if planned_for is some(buyer) { <small class="planned">"Planned for {buyer}"</small> }
      match ours {
        none => <small>"It hadn't been graded by that day."</small>
        some(earlier) if earlier != log.grade => {
          <small>
            "Grade {earlier.letter} will count. It was regraded {log.grade.letter} after that day."
          </small>
        }
        else => {}
      }
      if @has_changed and verdict is some(chosen) {
        <small class="warning" role="status">
          if chosen == verdict_on(log, chosen.theirs) {
            "It has been regraded since you chose {chosen.theirs.letter}. Choose again."
          } else {
            "It was grade {chosen.ours.letter}, {dimensions(chosen.measures)}, when you chose {chosen.theirs.letter}. Choose again."
          }
        </small>
      }
    </div>
    <GradePicker
      label="Sold log {log.number} as"
      chosen={if @has_changed { none } else { verdict?.theirs }}
      on.pick={on.pick(value)}
    />
  </li>
}

view GoneRow(number: Int, on.leave_out) {
  <li>
    <div>
      "Log {number}"
      <small class="warning" role="status">"It has been sold or removed since you chose it."</small>
    </div>
    <button type="button" aria-label="Leave it out: log {number}" on.click={on.leave_out()}>
      "Leave it out"
    </button>
  </li>
}

view TermsFields(reports: [BuyerReport], edit entry: Draft<Entry>) {
  <div>
    <label>
      "Buyer"
      <select value={edit @entry.buyer_id} required>
        <option value="">"Choose a buyer"</option>
        for report in reports { <option value={report.id}>{report.details.name}</option> }
      </select>
    </label>
  </div>
  <Field label="Day of the sale" type="date" value={edit @entry.day} required/>
  if @entry.day.value() is some(day) and day != today.date {
    <small class="warning" role="status">"This day isn't today."</small>
  }
  <PaymentField label="Rupiah paid, if you know yet" paid={edit @entry.paid}/>
}
