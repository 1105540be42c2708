// Who may see and do what. An export that's only for seniors takes `Staff`. Every other one gets
// its rows from here, and doesn't test the user itself.
import calls
import server/backend { Staff, User }
import ./model/kind { Kind }
import ./roles { Role }
import ./state { State }

// Someone who has been let in. Only this module can make one, so a query can't skip the check.
pub check Viewer { pub readonly id: Text, pub readonly is_senior: Bool }

pub fn viewer(user: User) -> Viewer {
  claim succeeds == (user.role >= Role.trainee.rank())
  claim if succeeds { result.id == user.id }
  claim if succeeds { result.is_senior == (user.role >= Role.senior.rank()) }

  if user.role < Role.trainee.rank() {
    fail calls.forbidden("A senior has to let you in first.").with_code("newcomer")
  }

  Viewer { id: user.id, is_senior: user.role >= Role.senior.rank() }
}

pub fn check_may_give(staff: Staff, role: Role) {
  if role is not :trainee { check_is_admin(staff) }
}

pub fn check_is_admin(staff: Staff) {
  if staff.role < Role.admin.rank() { fail calls.forbidden("Only an admin can give out roles.") }
}

// Every kind of job with its id, in the order of their names.
pub fn kinds(db: State, _viewer: Viewer) -> List<(Text, Kind)> {
  db.kinds.all_by(it => it.name).map(row => (row.key(), row.value()))
}
