// A grade, drawn like the letter that's painted on a log's end.
import ../../share/grades { Grade }

pub view GradeMark(grade: Grade) {
  <span class="grade-mark grade-{grade.name}" title="Grade {grade.letter}">{grade.letter}</span>
}

// Reminds a grader what each grade stands for.
pub view GradeGuide() {
  <ul class="grade-guide">
    for grade in Grade.all {
      <li><GradeMark grade={grade}/><small class="muted">{grade.meaning}</small></li>
    }
  </ul>
}

// A button for each grade. A screen reader says `label` before each one's letter.
pub view GradePicker(label: Str, chosen: Grade?, on.pick: Grade) {
  <span class="grade-picker">
    for grade in Grade.all {
      <button
        type="button"
        class="grade-{grade.name}"
        aria-label="{label} {grade.letter}"
        aria-pressed={chosen == grade}
        on.click={await on.pick(grade)}
      >
        {grade.letter}
      </button>
    }
  </span>
}
