// The kinds of job, which seniors keep.
import calls
import unicode
import server/backend { Staff, Tx, User }
import ./access
import ./model/kind { Kind, KindName, Notes }
import ./state { State }

pub data KindDetails { name: KindName, about: Notes = "" }
pub data ListedKind { key id: Text, details: KindDetails }

export query list(user: User, db: State) -> List<ListedKind> {
  access.kinds(db, access.viewer(user)).map(((id, kind)) => listed(id, kind))
}

fn listed(id: Str, kind: Kind) -> ListedKind {
  ListedKind { id, details: KindDetails { name: kind.name, about: kind.about } }
}

export mutation add(_: Staff, edit db: State, edit tx: Tx, details: KindDetails) -> Text {
  id = tx.new_id()
  save(edit db, id, details)
  id
}

fn save(edit db: State, id: Str, details: KindDetails) {
  if db.kinds.find(it => it.name, unicode.name_key(details.name)) is some((other_id, other))
      and other_id != id {
    fail calls.invalid("There's already a kind of job called “{other.name}”.", field: "name")
  }

  db.kinds.put(id, Kind { name: details.name, about: details.about })
}
