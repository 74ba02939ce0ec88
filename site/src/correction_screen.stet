// Where a report's author corrects it.
import drafts
import editing { Draft }
import router
import widgets/toasts
import ../../src/obstacles
import ../../src/reports
import ./report_fields { ReportFields }
import ./shell { Shell }

view CorrectionScreen(id: Text) at "/reports/{id}" in Shell {
  live filed = await Server.reports.to_correct(id)
  live all_obstacles = await Server.obstacles.list()
  var draft = Draft.of(@filed.report)

  <title>"Correct a report"</title>
  <h1>"Correct a report"</h1>
  <form
    edits={edit @draft}
    key={id}
    on.submit={
      await Server.reports.correct(id, form)
      toasts.show("The report has been corrected.", kind: :success)
      router.return_to("/reports")
    }
  >
    <drafts.Autosave name="correction"/>
    <ReportFields draft={edit @draft} obstacles={@all_obstacles} saved={@filed.report.obstacles}/>
    <footer>
      <button
        type="button"
        on.click={
          form.reset()
          router.return_to("/reports")
        }
      >
        "Cancel"
      </button>
      <button class="primary">"Save"</button>
    </footer>
  </form>
}
