// A grower's own logs, and the form that enters more.
import widgets/toasts
import ../../src/logs
import ./layout { Field, Shell }
import ./log_table { LogTable }

view LogsScreen() at "/logs" in Shell {
  live my_logs = await Server.logs.mine()

  <title>"My logs"</title>
  <header>
    <hgroup>
      <h1>"My logs"</h1>
      <p>"Enter the logs that you have ready, and the cooperative's grader will grade them."</p>
    </hgroup>
  </header>
  <NewLogsForm/>
  <LogTable logs={@my_logs} empty="You haven't entered any logs yet."/>
}

view NewLogsForm() {
  <form
    class="card field-row"
    on.submit={
      numbers = await Server.logs.add(form)
      form.reset()
      toasts.show(added_message(numbers), kind: :success)
      Window.focus("diameter")
    }
  >
    <Field label="Diameter (cm)" id="diameter" name="diameter" inputmode="numeric" required/>
    <Field label="Length (cm)" name="length" inputmode="numeric" required/>
    <Field label="How many" name="count" inputmode="numeric" value="1" required/>
    <button class="primary">"Add logs"</button>
  </form>
}

fn added_message(numbers: [Int]) -> Text {
  match numbers {
    [] => "No logs were added."
    [only] => "Added log {only}. Write that number on its end."
    [first, .., last] => "Added logs {first} to {last}. Write each number on a log's end."
  }
}
