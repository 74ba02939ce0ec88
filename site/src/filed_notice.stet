// The notice that a report has been filed.
import widgets/toasts

// This outlasts the form, and so is outside it. Only a toast that has a button can be taken down.
pub action show() {
  restart if running

  _ = await toasts.show_with_button(
    "Your report has been filed.",
    "OK",
    kind: :success,
    duration: 5s,
  )
}

// This draws nothing. It takes the notice down once the next report is begun, since it could be
// taken for that one's.
pub view TakeDownFiledNotice(is_next_begun: Bool) {
  task take_down {
    run while is_next_begun

    show.stop()
  }
}
