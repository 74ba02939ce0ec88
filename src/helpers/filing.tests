// Reports, as they're sent to the server and read back from it.
import time
import server/scenarios { TestClient }
import ../../share/report { Report }
import ../../share/shelter { no_shelter }
import ../reports { FiledReport }

// Unless it's given a date, it's from a scene's first day.
pub fn report_of(
  obstacles: [Int],
  on: Str = "2027-03-01",
  party_size: Int = 1,
  shelter: Int? = no_shelter.id,
) -> Report {
  Report { date: time.Date.parse(on) else panic("not a date"), party_size, obstacles, shelter }
}

pub fn file_report(worker: TestClient, report: Report) -> Text {
  worker.send(Server.reports.file(report))
}

pub fn file_several(worker: TestClient, count: Size, report: Report) -> List<FiledReport> {
  List.filled_by(count, _ => FiledReport { id: file_report(worker, report), report })
}

pub fn latest_of(worker: TestClient) -> List<Report> {
  worker.send(Server.reports.my_latest()).map(it => it.report)
}
