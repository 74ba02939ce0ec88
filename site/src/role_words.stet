// How each role is described to people.
import ../../src/roles { Role }

pub table role_title(role: Role) -> Str {
  :worker      => "Outreach worker"
  :manager     => "Shelter manager"
  :coordinator => "Coordinator"
}

pub table role_summary(role: Role) -> Str {
  :worker      => "Files reports, opens their own, and sees the totals."
  :manager     => "Sees the totals and tries changes, but can't open anyone else's report."
  :coordinator => "Opens every report, lists obstacles and shelters, and can demote or disable anyone else."
}
