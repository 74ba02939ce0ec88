// A new report's date, on a page that may be left open for days. An earlier date that the worker
// picks stays. Any other empty form is dated today, and one that's begun keeps its date.
import browser
import editing { Draft }
import ../../share/report { Report }
import ./report_fields { DateField, is_empty }
import ./today

// The draft has to have today's date as its preset.
pub view NewReportDate(edit draft: Draft<Report>) {
  var begun_on = today.date
  var is_picked = false

  fn note_pick() {
    @is_picked = @draft.date.value() is some(date) and date < today.date
  }

  // "Continue here" and "Discard" change the date without going through the field.
  task follow_the_draft {
    restart on @draft.date.text()

    note_pick()
  }

  // A form that has been touched ignores a new preset until it's reset. A picked date goes back in
  // as an edit, since only edits are kept through a reload.
  fn start_each_day_afresh(field: HTMLInputElement) {
    loop {
      await until @begun_on != today.date and is_empty(@draft)
      await next_draw()  // so that `follow_the_draft` has seen whatever emptied the form
      picked = if @is_picked { @draft.date.value() } else { none }
      @begun_on = today.date
      await (field.form else panic("the field is in a form")).reset()
      await next_draw()
      if picked is some(date) { @draft.date.set(date) }
    }
  }

  <DateField
    date={edit @draft.date}
    on.pick={note_pick()}
    on.mount={await start_each_day_afresh(element)}
  />
}
