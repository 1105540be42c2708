// The lines for every kind of job, whether or not one is posted.
import time { Date }
import server/backend { Now, ServerZone, User }
import /share/places { Place }
import ./access { Viewer }
import ./account { name_of }
import ./calendar
import ./kinds { ListedKind }
import ./model/line { Standing }
import ./standings
import ./state { State }

pub data Waiting {
  key trainee_id: Text,
  name: Text,
  days_waited: Int,
  turn_number: Int,
  has_place: Bool,
}

pub data Line { key place: Place, waiting: List<Waiting> }

// `finished` has the names of the trainees who have been passed at leading it.
pub data KindLines { kind: ListedKind, lines: List<Line>, finished: List<Text>, is_in_use: Bool }

export query all(user: User, db: State, now: Now, zone: ServerZone) -> List<KindLines> {
  (viewer, today) = (access.viewer(user), calendar.today(zone, now))
  access.kinds(db, viewer).map(((id, kind)) => lines_of(db, viewer, ListedKind(id, kind), today))
}

fn lines_of(db: State, viewer: Viewer, kind: ListedKind, today: Date) -> KindLines {
  everyone = access.all_standings(db, viewer, kind.id)
  KindLines {
    kind,
    lines: Place.all.map(place => Line {
      place,
      waiting: line.line_for(everyone, place)
        .map(standing => waiting(db, kind.id, standing, today)),
    }),
    finished: everyone.filter(it => it.next_place is none).map(it => name_of(db, it.trainee_id)),
    is_in_use: kinds.is_in_use(db, kind.id),
  }
}

pub fn waiting(db: State, kind_id: Str, standing: Standing, today: Date) -> Waiting {
  Waiting {
    trainee_id: standing.trainee_id,
    name: name_of(db, standing.trainee_id),
    days_waited: time.days_between(standing.since, today),
    turn_number: standings.progress_of(db, standing.trainee_id, kind_id).next_turn_number(),
    has_place: standing.holds_place,
  }
}
