// A grade, drawn like the letter that's painted on a log's end.
import ../../share/grades { Grade }

pub view GradeMark(grade: Grade) {
  <span class="grade-mark grade-{grade.name}" title="Grade {grade.letter}">{grade.letter}</span>
}

// Reminds a grader what each grade stands for.
pub view GradeGuide() {
  <ul class="grade-guide">
    for grade in Grade.all {
      <li><GradeMark grade={grade}/><small class="muted">{grade.meaning}</small></li>
    }
  </ul>
}
