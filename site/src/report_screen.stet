// Where a worker reports a failed placement, often on a phone and in a hurry.
import drafts
import editing { Draft }
import icons { Icon }
import locale
import widgets/dialog
import ../../share/obstacle { Obstacle }
import ../../share/report { Report, matched_code }
import ../../share/shelter
import ../../share/shelter { Shelter, no_shelter }
import ../../src/account
import ../../src/obstacles
import ../../src/reports
import ../../src/shelters
import ./filed_notice
import ./filed_notice { TakeDownFiledNotice }
import ./lost_reply { lost_reply }
import ./obstacle_views { ObstacleChips }
import ./report_date { NewReportDate }
import ./report_fields { ReportFields, is_empty }
import ./shell { Shell }
import ./shelter_views { ShelterOptions }
import ./today

view ReportScreen() at "/report" in Shell {
  live me = await Server.account.me()
  live all_obstacles = await Server.obstacles.list()
  live all_shelters = await Server.shelters.list()
  live latest = await Server.reports.my_latest()

  <title>"Report a failed placement"</title>
  <hgroup>
    <h1>"Report a failed placement"</h1>
    <p>"No names and no notes. Only you and the coordinator can open a report."</p>
  </hgroup>
  if not @me.permissions.may_report {
    <p class="empty">"Only outreach workers and coordinators can file reports."</p>
  } else if @all_obstacles.is_empty() {
    <p class="empty">"Reporting can begin once the coordinator has listed the obstacles."</p>
  } else {
    <div class="with-aside">
      <ReportForm
        obstacles={@all_obstacles}
        listed={@all_shelters}
        sees_all={@me.permissions.may_coordinate}
      />
      <LatestReports latest={@latest} obstacles={@all_obstacles} listed={@all_shelters}/>
    </div>
  }
}

view ReportForm(obstacles: List<Obstacle>, listed: List<Shelter>, sees_all: Bool) {
  var draft = Draft<Report>.blank().preset((edit new) => new.date.set(today.date))
  live lost = lost_reply()

  // Only this handler can pass `form` to a call, which is what has a draft saved just once.
  <form
    edits={edit @draft}
    key={0}
    on.reset={@lost.forget()}
    on.submit={
      if @lost.is_for(@draft.value()) {
        _ = await Server.reports.file(form) catch e { fail @lost.note(@draft.value(), e) }
      } else {
        _ = await Server.reports.file_unless_matched(form) catch reply {
          @lost.forget()
          if reply.code != matched_code { fail reply }
          if not await should_file_anyway(reply.message, sees_all) { return }
          await Server.reports.file(form) catch e { fail @lost.note(@draft.value(), e) }
        }
      }

      form.reset()
      filed_notice.show()
    }
  >
    <drafts.Autosave name="report"/>
    <ShelterField pick={edit @draft.shelter} listed={listed}/>
    <ReportFields draft={edit @draft} obstacles={obstacles}>
      view date_field() { <NewReportDate draft={edit @draft}/> }
    </ReportFields>
    <button class="primary file"><Icon name={icons.check}/>"File report"</button>
  </form>
  <TakeDownFiledNotice is_next_begun={not is_empty(@draft)}/>
}

fn should_file_anyway(question: Str, sees_all: Bool) -> Bool {
  whose = if sees_all { "Everyone's" } else { "Only your own" }
  await dialog.confirm(
    question,
    detail: "{whose} reports were checked. If this one is for another attempt, file it anyway.",
    accept: "File anyway",
    decline: "Go back",
  )
}

view ShelterField(edit pick: Draft<Int?>, listed: List<Shelter>) {
  // A closed shelter is shown while it's picked, so that the report never goes elsewhere unseen.
  live offered = listed.filter(it => not it.is_closed or "{it.id}" == @pick.text())

  if not @offered.is_empty() or @pick.text() != "" {
    <div class="shelter">
      <label>
        "Shelter"
        <select value={edit @pick} aria-label="Shelter" aria-describedby="one-each">
          <option value="">"Where did the placement fail?"</option>
          <ShelterOptions shelters={@offered + [no_shelter]}/>
        </select>
        <small id="one-each">"File one report for each shelter that was tried."</small>
      </label>
    </div>
  }
}

view LatestReports(
  latest: List<reports.FiledReport>,
  obstacles: List<Obstacle>,
  listed: List<Shelter>,
) {
  <aside class="card stack">
    <h2>"Your latest reports"</h2>
    if latest.is_empty() {
      <p class="muted">"The reports that you file will be listed here."</p>
    }
    <ul class="list latest">
      for filed in latest {
        <li>
          <div>
            <ObstacleChips ids={filed.report.obstacles} obstacles={obstacles}/>
            <small>"{locale.date(filed.report.date)} · Party of {filed.report.party_size}"</small>
            if not listed.is_empty() {
              <small>{shelter.name_of(listed, filed.report.shelter)}</small>
            }
          </div>
          <a
            class="button ghost icon small"
            href="/reports/{filed.id}"
            aria-label="Correct the report of {locale.date(filed.report.date)}"
            title="Correct"
          >
            <Icon name={icons.pencil}/>
          </a>
        </li>
      }
    </ul>
  </aside>
}
