// Where a nurse finds any sitting, and reports on it.
import ../../src/records
import ./entry_dialog { EntryDialog }
import ./exam_table { ExamTable }
import ./layout { Shell }

view ExamsScreen() at "/exams" in Shell {
  live record = await Server.records.mine()
  var open_id: Text? = none

  <title>"My exams"</title>
  <hgroup>
    <h1>"My exams"</h1>
    <p>"Report each registration and each result here. Your coordinator will confirm it."</p>
  </hgroup>
  <ExamTable record={@record} on.open={@open_id = value}/>
  <EntryDialog record={@record} sitting_id={edit @open_id}/>
}
