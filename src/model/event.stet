// One line of a job's history, or of a trainee's.
import time { Date }
import /share/places { Place }

pub type Happening =
  | posted
  | moved(from: Date, to: Date)
  | edited
  | called_off
  | volunteered
  | declined
  | gave_up(Place)
  | confirmed(place: Place, trainee_id: Text)
  | released(place: Place, trainee_id: Text)
  | recorded(place: Place, trainee_id: Text, is_completed: Bool)

pub data Event { at: Moment, by_id: Text, what: Happening }
