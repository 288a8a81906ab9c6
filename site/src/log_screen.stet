// One log, with every grade that it has been given.
import calls
import editing { Draft }
import icons { Icon }
import locale
import router
import widgets/dialog
import ../../share/grades { Grade }
import ../../share/java_time { date_in_java }
import ../../src/grading
import ../../src/logs { ListedLog, LogFacts, PastGrade }
import ./figures { cubic_meters, dimensions }
import ./grade_mark { GradeMark }
import ./layout { Field, SaveOrCancel, Shell }

view LogScreen(number: Int) at "/logs/{number}" in Shell {
  live story = await Server.logs.one(number)
  live facts = @story.log.facts

  <title>"Log {number}"</title>
  <header>
    <hgroup><h1>"Log {number}"</h1><p>"Grown by {@story.log.grower}"</p></hgroup>
    if @story.log.may_correct { <Corrections log={@story.log}/> }
    if @story.sale_id is some(id) { <a class="button" href="/sales/{id}">"See its sale"</a> }
  </header>
  if @story.is_locked {
    <p class="alert"><Icon name={icons.lock}/>"This grade was locked when a sale was recorded."</p>
  }
  <dl class="stats">
    <div><dt>"Our grade"</dt><dd>{@facts.grade?.letter else "Not yet"}</dd></div>
    <div><dt>"Diameter × length"</dt><dd>{dimensions(@facts.measures)}</dd></div>
    <div><dt>"Volume"</dt><dd>{cubic_meters(@facts.measures.volume())}</dd></div>
  </dl>
  <div class="columns">
    <section>
      <h2>"Grades given"</h2><GradesGiven newest_first={@story.grades_newest_first}/>
    </section>
    if @story.log.may_grade {
      <section><h2>"Give a grade"</h2><GradeForm facts={@facts}/></section>
    }
  </div>
}

view GradesGiven(newest_first: [PastGrade]) {
  if newest_first.is_empty() { <p class="empty">"This log is waiting for the grader."</p> }
  <ul class="list" aria-label="Grades given">
    for i, past in newest_first key i {
      <li>
        <GradeMark grade={past.grade}/>
        <div>
          if past.note.is_blank() { {past.grade.meaning} } else { {past.note} }
          <small>"{past.grader}, {locale.date(date_in_java(past.at))}"</small>
        </div>
        if i > 0 { <span class="badge">"Replaced"</span> }
      </li>
    }
  </ul>
}

view GradeForm(facts: LogFacts) {
  live decision = calls.deciding_on(facts)

  <form
    on.submit={
      await Server.grading.give(@decision.seen, form)
      form.reset()
    }
  >
    <fieldset name="grade" aria-label="Grade">
      for grade in Grade.all {
        <label>
          <input type="radio" name="grade" value={grade} required/>
          "{grade.letter}: {grade.meaning}"
        </label>
      }
    </fieldset>
    <Field label="Note for the grower" name="note" autocomplete="off"/>
    <button class="primary">"Save grade"</button>
  </form>
}

view Corrections(log: ListedLog) {
  live decision = calls.deciding_on(log.facts)
  var is_remeasuring = false

  <button on.click={@is_remeasuring = true}>"Remeasure"</button>
  <button
    on.click={
      if await dialog.confirm(
        "Remove log {log.facts.number}?",
        accept: "Remove it",
        is_destructive: true,
      ) {
        await Server.logs.remove(@decision.seen)
        router.replace(if log.is_own { "/logs" } else { "/grading" })
      }
    }
  >
    "Remove"
  </button>
  if @is_remeasuring {
    <RemeasureDialog facts={log.facts} on.close={@is_remeasuring = false}/>
  }
}

view RemeasureDialog(facts: LogFacts, on.close) {
  var draft = Draft.of(facts.measures)

  <dialog.Dialog aria-label="Remeasure log {facts.number}" on.close={on.close()}>
    <form
      edits={edit @draft}
      key={facts.number}
      on.submit={
        await Server.logs.remeasure(facts.number, form)
        on.close()
      }
    >
      <h2>"Remeasure log {facts.number}"</h2>
      <Field label="Diameter (cm)" value={edit @draft.diameter} inputmode="numeric" required/>
      <Field label="Length (cm)" value={edit @draft.length} inputmode="numeric" required/>
      <SaveOrCancel on.cancel={on.close()}/>
    </form>
  </dialog.Dialog>
}
