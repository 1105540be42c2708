// Proves that only its trainee and the seniors can tell that a remark exists, or what it says.
// Nothing calls this code.
import server/backend { Now, ServerZone, User }
import server/private_rows { Private }
import ./board
import ./kinds
import ./lines
import ./logbooks
import ./overview
import ./roles { Role }
import ./state { Remark, State }

// Who asks, when, and about which job or trainee, and the remark that's added between two askings.
pub data Case {
  user: User,
  now: Now,
  zone: ServerZone,
  id: Text,
  key: (Text, Text),
  remark: Remark,
}

// There's one of these for each query about jobs and turns, so add one for a new query.
pub fn hidden_from_job_page(edit db: State, case: Case) -> ProofOnly<Bool> fails nothing {
  claim result

  is_hidden(edit db, case, rows => board.one(case.user, rows, case.now, case.zone, case.id))
}

pub fn hidden_from_logbook(edit db: State, case: Case) -> ProofOnly<Bool> fails nothing {
  claim result

  is_hidden(edit db, case, rows => logbooks.one(case.user, rows, case.now, case.zone, case.id))
}

pub fn hidden_from_own_logbook(edit db: State, case: Case) -> ProofOnly<Bool> fails nothing {
  claim result

  is_hidden(edit db, case, rows => logbooks.mine(case.user, rows, case.now, case.zone))
}

pub fn hidden_from_open_jobs(edit db: State, case: Case) -> ProofOnly<Bool> fails nothing {
  claim result

  is_hidden(edit db, case, rows => board.open_jobs(case.user, rows, case.now, case.zone))
}

pub fn hidden_from_past_jobs(edit db: State, case: Case) -> ProofOnly<Bool> fails nothing {
  claim result

  is_hidden(edit db, case, rows => overview.past_jobs(case.user, rows))
}

pub fn hidden_from_trainees(edit db: State, case: Case) -> ProofOnly<Bool> fails nothing {
  claim result

  is_hidden(edit db, case, rows => overview.trainees(case.user, rows))
}

pub fn hidden_from_lines(edit db: State, case: Case) -> ProofOnly<Bool> fails nothing {
  claim result

  is_hidden(edit db, case, rows => lines.all(case.user, rows, case.now, case.zone))
}

pub fn hidden_from_kinds(edit db: State, case: Case) -> ProofOnly<Bool> fails nothing {
  claim result

  is_hidden(edit db, case, rows => kinds.list(case.user, rows))
}

// Whether adding the remark leaves the reply or the refusal just as it was.
fn is_hidden<T: Owned, E: Owned>(
  edit db: State,
  case: Case,
  ask: fn(State) -> T fails E,
) -> ProofOnly<Bool> {
  // This doesn't ask access.stet, or a slip there would change the rule along with the code.
  trainee_id = case.key.0
  may_see = case.user.id == trainee_id or case.user.role >= Role.senior.rank()
  if may_see or db.remarks.has(case.key) { return proof_only(true) }

  before = outcome(() => ask(db))
  db.remarks.put(case.key, Private(trainee_id, case.remark))
  after = outcome(() => ask(db))
  proof_only(identical(before, after))
}

type Outcome<T, E> = replied(T) | refused(E)

fn outcome<T, E>(ask: fn() -> T fails E) -> Outcome<T, E> {
  :replied(ask() catch failure { return :refused(failure) })
}
