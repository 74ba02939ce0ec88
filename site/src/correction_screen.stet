// Where a report's author corrects it.
import drafts
import editing { Draft }
import router
import widgets/toasts
import ../../share/shelter
import ../../src/obstacles
import ../../src/reports
import ../../src/shelters
import ./report_fields { DateField, ReportFields }
import ./shell { Shell }

view CorrectionScreen(id: Text) at "/reports/{id}" in Shell {
  live filed = await Server.reports.to_correct(id)
  live all_obstacles = await Server.obstacles.list()
  live all_shelters = await Server.shelters.list()
  var draft = Draft.of(@filed.report)

  <title>"Correct a report"</title>
  <h1>"Correct a report"</h1>
  <form
    edits={edit @draft}
    key={id}
    on.submit={
      await Server.reports.correct(id, form)
      toasts.show("The report has been corrected.", kind: :success)
      router.return_to("/reports")
    }
  >
    <drafts.Autosave name="correction"/>
    if not @all_shelters.is_empty() {
      <p class="shelter">
        "Shelter: " <b>{shelter.name_of(@all_shelters, @filed.report.shelter)}</b>
        <small class="muted">"To change the shelter, delete this report and file it again."</small>
      </p>
    }
    <ReportFields draft={edit @draft} obstacles={@all_obstacles} saved={@filed.report.obstacles}>
      view date_field() { <DateField date={edit @draft.date}/> }
    </ReportFields>
    <footer>
      <button
        type="button"
        on.click={
          form.reset()
          router.return_to("/reports")
        }
      >
        "Cancel"
      </button>
      <button class="primary">"Save"</button>
    </footer>
  </form>
}
