// Keeps the table of trainees in step with the accounts.
import server/backend { ServerZone, Tx }
import ./calendar
import ./model/trainee { Trainee }
import ./roles { Role }
import ./state { State }

// Call this after any change to an account's role, or to whether it can sign in.
pub fn follow_account(edit db: State, edit tx: Tx, id: Str, zone: ServerZone) {
  is_active = tx.members.get(id) is some(member)
    and member.role == Role.trainee.rank()
    and not member.disabled

  if db.trainees.get(id) is some(trainee) {
    db.trainees.put(id, Trainee { ..trainee, is_active })
  } else if is_active {
    started = calendar.today(zone, tx.now)
    db.trainees.insert(id, Trainee { started, number: db.trainees.size() })
  }
}
