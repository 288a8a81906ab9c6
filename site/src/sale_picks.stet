// The list of logs in the sale's form, where a grower picks the grade that the buyer gave each.
import time
import ../../share/grades { Grade, HistoryPoint }
import ../../src/logs { ReadyLog }
import ../../src/selling { Sighting }
import ./figures { dimensions }
import ./grade_mark { GradeMark, GradePicker }
import ./plan_link { PlannedPart }

// A pick keeps its log as that was shown, so the server refuses the sale if the log has changed.
pub data Pick { seen: Sighting, theirs: Grade }

// By log number, in the order that they were picked.
pub type Picks = Map<Int, Pick>

// What a press on one of a log's grades leaves. A second press takes the log out of the sale.
pub fn after_press(log: ReadyLog, earlier: Pick?, theirs: Grade) -> Pick? {
  if standing_grade(log, earlier) == theirs { return none }
  point = HistoryPoint.of(log.history.size) else panic("a ready log is graded")
  Pick { seen: Sighting { measures: log.measures, latest: log.grade, point }, theirs }
}

// The buyer's grade, unless the log has changed since that was picked.
fn standing_grade(log: ReadyLog, pick: Pick?) -> Grade? {
  Pick { seen, theirs } = try pick
  is_unregraded = grades.is_unchanged_since(log.history.map(it => it.grade), seen.point)
  if is_unregraded and looks_as_seen(log, seen) { theirs } else { none }
}

fn looks_as_seen(log: ReadyLog, seen: Sighting) -> Bool {
  log.measures == seen.measures and log.grade == seen.latest
}

// The grade that a sale on that day would count. The server refuses any other.
pub fn grade_on(log: ReadyLog, day: time.Date) -> Grade? {
  log.history.last_where(it => it.day <= day)?.grade
}

pub view PickList(
  ready: [ReadyLog],
  picks: Picks,
  day: time.Date,
  planned: PlannedPart,
  on.press: (ReadyLog, Grade),
  on.leave_out: Int,
) {
  live unsold = Set.of(ready.map(log => log.number))

  <ul class="list">
    for number in picks.keys() if not @unsold.has(number) {
      <GoneRow number={number} on.leave_out={on.leave_out(number)}/>
    }
    for log in ready.sorted_by(it => not planned.numbers.has(it.number)) {
      <LogRow
        log={log}
        ours={grade_on(log, day)}
        pick={picks.get(log.number)}
        planned_for={if planned.numbers.has(log.number) { planned.buyer } else { none }}
        on.press={on.press((log, value))}
      />
    }
  </ul>
}

// `ours` is the log's grade on the chosen day.
view LogRow(log: ReadyLog, ours: Grade?, pick: Pick?, planned_for: Text?, on.press: Grade) {
  live standing = standing_grade(log, pick)

  <li>
    <GradeMark grade={ours else log.grade}/>
    <div>
      "Log {log.number}"
      <small>{dimensions(log.measures)}</small>
      if planned_for is some(buyer) { <small class="planned">"Planned for {buyer}"</small> }
      match ours {
        none => <small>"It hadn't been graded by that day."</small>
        some(earlier) if earlier != log.grade => {
          <small>
            "Grade {earlier.letter} will count. It was regraded {log.grade.letter} after that day."
          </small>
        }
        else => {}
      }
      if @standing is none and pick is some(stale) {
        <small class="warning" role="status">
          if looks_as_seen(log, stale.seen) {
            "It has been regraded since you chose {stale.theirs.letter}. Choose again."
          } else {
            "It was grade {stale.seen.latest.letter}, {dimensions(stale.seen.measures)}, when you chose {stale.theirs.letter}. Choose again."
          }
        </small>
      }
    </div>
    <GradePicker label="Sold log {log.number} as" chosen={@standing} on.pick={on.press(value)}/>
  </li>
}

view GoneRow(number: Int, on.leave_out) {
  <li>
    <div>
      "Log {number}"
      <small class="warning" role="status">"It has been sold or removed since you chose it."</small>
    </div>
    <button type="button" aria-label="Leave it out: log {number}" on.click={on.leave_out()}>
      "Leave it out"
    </button>
  </li>
}

// On a phone, the logs have scrolled away by the time that the day is chosen.
pub view EarlierGradesNotice(ready: [ReadyLog], picks: Picks, day: time.Date) {
  live count = ready.count(log => {
    picks.has(log.number) and grade_on(log, day) is some(ours) and ours != log.grade
  })

  if @count > 0 {
    <small role="status">
      "For {@count.with_noun("log", "logs")}, our grade on that day will count, and not the latest."
    </small>
  }
}
