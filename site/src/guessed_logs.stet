// Logs that a grower adds to the load just to see, such as those of a tree that's still standing.
// They're never saved, so the grade that's guessed here isn't the cooperative's.
import icons { Icon }
import ../../share/grades { Grade }
import ../../share/loads { Piece }
import ../../share/timber { Measures }
import ../../src/logs { BatchSize }
import ./figures { dimensions }
import ./grade_mark { GradeMark }
import ./layout { Field }

pub data Guess { key id: Int, piece: Piece, count: BatchSize }

pub view GuessedLogs(edit guesses: List<Guess>, starts_open: Bool) {
  fn add(grade: Grade, measures: Measures, count: BatchSize) {
    @guesses.push(Guess { id: Random.below(1 << 50), piece: Piece { measures, grade }, count })
  }

  if not @guesses.is_empty() {
    <ul class="list">
      for guess in @guesses {
        label = "{guess.count.with_noun("log", "logs")} of {dimensions(guess.piece.measures)}"
        <li>
          <GradeMark grade={guess.piece.grade}/>
          <div>{label}<small>"Your guess at the grade"</small></div>
          <button
            class="ghost icon"
            aria-label="Take out {label}"
            on.click={@guesses.retain(other => other.id != guess.id)}
          >
            <Icon name={icons.x}/>
          </button>
        </li>
      }
    </ul>
  }
  <details open={starts_open}>
    <summary>"Try logs that aren't graded yet"</summary>
    <form class="field-pairs" on.submit={add(form)}>
      <Field label="Diameter (cm)" name="diameter" inputmode="numeric" required/>
      <Field label="Length (cm)" name="length" inputmode="numeric" required/>
      <label>
        "Likely grade"
        <select name="grade" value="b">
          for grade in Grade.all { <option value={grade}>{grade.letter}</option> }
        </select>
      </label>
      <Field label="How many" name="count" inputmode="numeric" value="1" required/>
      <button>"Add to the load"</button>
    </form>
  </details>
}
