// One line of a job's history, or of a trainee's.
import time { Date }

pub type Happening = posted | moved(from: Date, to: Date) | edited | called_off

pub data Event { at: Moment, by_id: Text, what: Happening }
