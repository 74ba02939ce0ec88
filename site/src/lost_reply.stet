// Remembers a "File anyway" that had no reply, and so may have been saved.
//
// A press that sends the same report has to repeat that call, and not look for matches, which might
// find this very report. The page then makes sure that it's saved once, or else stops the press and
// says to check. After that, the same call would be a new report, so any answer at all ends this.
import calls { CallError }
import ../../share/report { Report }

pub helper lost_reply() {
  var unanswered: Report? = none

  pub fn is_for(entered: Report?) -> Bool { @unanswered is some(report) and entered == report }

  // For when "File anyway" fails. Returns the failure, to pass on.
  pub fn note(entered: Report?, failure: CallError) -> CallError {
    @unanswered = if failure.kind is :uncertain { entered } else { none }
    failure
  }

  // For when the other call has been answered, or the form has been reset.
  pub fn forget() { @unanswered = none }
}
