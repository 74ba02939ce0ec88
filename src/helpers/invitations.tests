// Invitations, and whether they let anyone in.
import server/scenarios { TestClient, anonymous, checkpoint, move_clock, wait }
import ../people
import ../reset
import ../roles { Role }
import ./accounts { mailed_code }

// Returns the code in the link that they're mailed.
pub fn send_invitation(sender: TestClient, name: Str, role: Role = :worker) -> Text {
  since = checkpoint()
  sender.send(Server.people.invite(name, "{name}@example.com", role))
  mailed_code(name, since)
}

// Returns whether the link let them choose a password.
pub fn accept(code: Str) -> Bool {
  anonymous().send(Server.reset.set_password(code, "a-password")) catch refusal {
    expect refusal.code == "bad-link"
    return false
  }

  true
}

// Returns the code that they're mailed on saying that they've forgotten their password, if any.
pub fn ask_for_link(name: Str) -> Text? {
  move_clock(11m)  // Nobody is mailed twice in ten minutes.
  since = checkpoint()
  anonymous().send(Server.reset.send_link("{name}@example.com"))
  wait(30s)
  if since.outgoing_calls("MAIL").is_empty() { none } else { mailed_code(name, since) }
}

// Returns whether they could choose a password, by a link that they have or one that they ask for.
pub fn gets_in(name: Str, codes: [Text]) -> Bool {
  if codes.any(code => accept(code)) { return true }
  ask_for_link(name) is some(code) and accept(code)
}
