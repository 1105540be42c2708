// The kinds of job, which seniors keep.
import calls { Edit, Seen }
import unicode
import server/backend { Staff, Tx, User }
import ./access
import ./model/kind { Kind, KindName, Notes }
import ./state { State }
import ./starting_kinds { usual_kinds }

pub data KindDetails { name: KindName, about: Notes = "" }
pub data ListedKind { key id: Text, details: KindDetails }

export query list(user: User, db: State) -> List<ListedKind> {
  access.kinds(db, access.viewer(user)).map(((id, kind)) => ListedKind(id, kind))
}

pub fn ListedKind.new(id: Str, kind: Kind) -> ListedKind {
  ListedKind { id, details: KindDetails { name: kind.name, about: kind.about } }
}

export mutation add(_: Staff, edit db: State, edit tx: Tx, details: KindDetails) -> Text {
  id = tx.new_id()
  save(edit db, id, details)
  id
}

export mutation add_usual(_: Staff, edit db: State, edit tx: Tx) {
  if db.kinds.size() > 0 { fail calls.invalid("There are already some kinds of job.") }
  for kind in usual_kinds { db.kinds.insert(tx.new_id(), kind) }
}

export mutation change(
  _: Staff,
  edit db: State,
  id: Text,
  details: Edit<KindDetails>,
) -> KindDetails {
  changed = details.over(ListedKind(id, access.kind(db, id)).details)
  save(edit db, id, changed)
  changed
}

export mutation remove(_: Staff, edit db: State, seen: Seen<ListedKind>) {
  id = seen.value.id
  seen.check_unchanged(ListedKind(id, access.kind(db, id)))
  if is_in_use(db, id) {
    fail calls.invalid("That kind has jobs or turns on record, so it can't be removed.")
  }

  db.kinds.remove(id)
}

pub fn is_in_use(db: State, id: Str) -> Bool {
  db.jobs.count_by(it => it.kind, id) > 0 or db.progress.all().keys().any(key => key.1 == id)
}

fn save(edit db: State, id: Str, details: KindDetails) {
  if db.kinds.find(it => it.name, unicode.name_key(details.name)) is some((other_id, other))
      and other_id != id {
    fail calls.invalid("There's already a kind of job called “{other.name}”.", field: "name")
  }

  db.kinds.put(id, Kind { name: details.name, about: details.about })
}
