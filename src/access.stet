// Who may see and do what. Queries and mutations ask these functions, and don't test the user
// themselves.
import server/backend { User }
import ./roles

// The page gets these too, so that it offers only what the server would allow.
pub data Permissions { may_coordinate: Bool }

pub fn permissions(user: User) -> Permissions {
  Permissions { may_coordinate: roles.with_rank(user.role) is :coordinator }
}
