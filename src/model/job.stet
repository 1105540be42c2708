// One chance to take a turn: a job on a given day, its volunteers and its crew.
import time { Date, TimeOfDay }
import server/store
import /share/places { Place }
import ./kind { Notes }

pub type Site = Text
  where not it.is_blank() and it.char_count() <= 100,
    "Name the well or lease, in up to 100 characters."

pub data Plan { day: Date, time: TimeOfDay, site: Site, notes: Notes = "" }

// The id of the trainee who has been confirmed for each place. Nobody has two.
pub data Crew { watch: Text? = none, help: Text? = none, lead: Text? = none }
  where (@watch is none or (@watch != @help and @watch != @lead))
    and (@help is none or @help != @lead)

pub fn Crew.holder(self, place: Place) -> Text? {
  match place {
    :watch => @watch
    :help => @help
    :lead => @lead
  }
}

pub fn Crew.place_of(self, trainee_id: Str) -> Place? {
  if @watch == trainee_id { return :watch }
  if @help == trainee_id { return :help }
  if @lead == trainee_id { :lead } else { none }
}

pub fn Crew.without(self, trainee_id: Str) -> Crew {
  Crew {
    watch: if @watch != trainee_id { @watch } else { none },
    help: if @help != trainee_id { @help } else { none },
    lead: if @lead != trainee_id { @lead } else { none },
  }
}

// The places that are held, each with its holder's id.
pub fn Crew.members(self) -> List<(Place, Text)> {
  Place.all.filter_map(place => (place, try @holder(place)))
}

// A job stays open after its crew is confirmed, and even after its day, until a senior closes it.
pub type Status = open | recorded | called_off

pub data Job {
  kind_id: Text,
  senior_id: Text,
  plan: Plan,
  status: Status = :open,
  // The trainees who can come, including the crew (see validity.stet), and those who can't.
  volunteers: List<Text> = [],
  declined: List<Text> = [],
  crew: Crew = Crew {},
}

// An open job is `upcoming` until its day ends, and then `overdue`, or late, until it's closed.
pub type Stage = upcoming | overdue | recorded | called_off

pub fn Job.stage(self, today: Date) -> Stage {
  match @status {
    :open => if @plan.day < today { :overdue } else { :upcoming }
    :recorded => :recorded
    :called_off => :called_off
  }
}

// The job as if this trainee had never answered.
pub fn Job.without(self, trainee_id: Str) -> Job {
  // The rule that a trainee only answers for themselves calls this too, and so relies on these.
  claim self == Job { ..result, volunteers: @volunteers, declined: @declined, crew: @crew }
  claim every id: Text {
    result.volunteers.has(id) == (@volunteers.has(id) and id != trainee_id)
      and result.declined.has(id) == (@declined.has(id) and id != trainee_id)
  }

  claim every place: Place {
    result.crew.holder(place)
      == if @crew.holder(place) == trainee_id { none } else { @crew.holder(place) }
  }

  Job {
    ..self,
    volunteers: @volunteers.filter(id => id != trainee_id),
    declined: @declined.filter(id => id != trainee_id),
    crew: @crew.without(trainee_id),
  }
}

pub fn Job.with_volunteer(self, trainee_id: Str) -> Job {
  claim result.without(trainee_id) == @without(trainee_id)

  var job = @without(trainee_id)
  job.volunteers.push(trainee_id)
  job
}

pub fn Job.with_declined(self, trainee_id: Str) -> Job {
  claim result.without(trainee_id) == @without(trainee_id)

  var job = @without(trainee_id)
  job.declined.push(trainee_id)
  job
}

pub data JobIndexes {
  open: store.Index<(Date, Int)>,  // by when it starts
  kind: store.Index<Text>,
  held: store.Index<(Text, Text)>,  // by each trainee on an open job's crew, and its kind
}

pub JobIndexes is store.Indexes<Text, Job> {
  fn add_keys(edit self, _id: Text, job: Job) {
    @kind.add(job.kind_id)
    if job.status is not :open { return }
    @open.add((job.plan.day, job.plan.time.ms_since_midnight()))

    // These are unique, so the store refuses to give anyone two places on one kind of job.
    if job.crew.watch is some(id) { @held.add_unique((id, job.kind_id)) }
    if job.crew.help is some(id) { @held.add_unique((id, job.kind_id)) }
    if job.crew.lead is some(id) { @held.add_unique((id, job.kind_id)) }
  }
}
