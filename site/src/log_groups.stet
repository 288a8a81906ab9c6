// Names many logs in few lines, so that a large load still suits a phone.
import ../../share/grades { Grade }
import ../../share/plan { LoadLog }
import ../../share/timber { Measures }
import ./figures { dimensions }
import ./grade_mark { GradeMark }

// A list item for each grade.
pub view LogGroups(logs: [LoadLog], reason: Str = "") {
  for grade in Grade.all if logs.any(log => log.piece.grade == grade) {
    <li>
      <GradeMark grade={grade}/>
      <div>
        <span class="log-names">{names(logs.filter(log => log.piece.grade == grade))}</span>
        if not reason.is_empty() { <small>{reason}</small> }
      </div>
    </li>
  }
}

fn names(logs: [LoadLog]) -> Text {
  numbers = logs.filter_map(log => log.number)
  var guesses = Map<Measures, Int>()
  for log in logs {
    if log.number is none { guesses.get_or_insert(log.piece.measures, 0) += 1 }
  }

  guessed = guesses.map((measures, count) => {
    "{count.with_noun("guessed log", "guessed logs")} of {dimensions(measures)}"
  })

  if numbers.is_empty() { return guessed.join("; ") }
  (["{if numbers.size == 1 { "Log" } else { "Logs" }} {in_runs(numbers)}"] + guessed).join("; ")
}

// Three or more numbers in a row are written as the first and the last.
fn in_runs(numbers: [Int]) -> Text {
  var runs = List<Text>(), first = 0
  for i, number in numbers {
    if numbers.get(i + 1) == number + 1 { continue }
    run = numbers[first..i + 1]
    runs.push(if run.size >= 3 { "{run[0]}–{number}" } else { run.map(it => "{it}").join(", ") })
    first = i + 1
  }

  runs.join(", ")
}

expect in_runs([1, 2, 3, 5, 7, 8, 10, 11, 12, 13]) == "1–3, 5, 7, 8, 10–13"
