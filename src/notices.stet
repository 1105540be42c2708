// Mail about jobs and verdicts. Pumpers are out on their routes, and would otherwise miss a chance
// for want of opening the page. Each notice is saved in the change that causes it, and sent
// afterward.
import json { Json }
import smtp
import zone
import server/backend { ServerZone, Tx }
import server/jobs as queues
import server/mail
import server/members { Member }
import /share/places { Place }
import /share/verdicts { Verdict }
import ./access
import ./account { name_of }
import ./answers
import ./calendar { written }
import ./mail_settings { Mailer }
import ./model/job { Job }
import ./standings
import ./state { database, State }

pub type News =
  | posted
  | changed
  | kind_changed
  | called_off
  | confirmed(Place)
  | released
  | place_given_up(Place)
  | place_left(place: Place, leaver: Text)  // with their name
  | judged(kind_id: Text, place: Place, verdict: Verdict)

News is Json

// A retry can be overtaken by later news, so this holds no text. The mail is written as it's sent,
// from how things stand then. `sender` is the name of whoever made the change. A verdict's notice
// has no job.
data Notice { person_id: Text, job_id: Text?, news: News, sender: Text }

Notice is Json {
  is_saved = true
  version = 2

  fn upgrade(take old: NoticeV1) -> Notice {
    Notice { person_id: old.person_id, job_id: old.job_id, news: old.news(), sender: "Someone" }
  }
}

// At first a notice was queued with its text already written, and some may still be waiting.
data NoticeV1 { person_id: Text, job_id: Text, subject: Text, text: Text }
NoticeV1 is Json

// This goes by the words that mail had then, and not by today's.
fn NoticeV1.news(self) -> News {
  for place in Place.all {
    if @subject.starts_with("You're to {place.name}") { return :confirmed(place) }
    if @text.ends_with("the place to {place.name} needs filling.") { return :place_given_up(place) }
  }

  match @subject.cut(':').0 {
    "New job" => :posted
    "Called off" => :called_off
    "You're off the crew" => :released
    else => :changed
  }
}

data Notices {}

Notices is queues.Queue {
  name = "notices"
  Value = Notice
}

pub fn tell(db: State, edit tx: Tx, person_id: Str, job_id: Text?, news: News) {
  notice = Notice { person_id, job_id, news, sender: name_of(db, tx.user_id) }
  Notices {}.add(edit tx, person_id, notice)
}

pub fn tell_verdict(
  db: State,
  edit tx: Tx,
  trainee_id: Str,
  kind_id: Str,
  place: Place,
  verdict: Verdict,
) {
  tell(db, edit tx, trainee_id, none, :judged(kind_id, place, verdict))
}

// Tells every trainee who still has something to learn from this kind of job. A change of kind is
// also news to a volunteer who has finished the new one, and so won't be proposed.
pub fn tell_learners(db: State, edit tx: Tx, job_id: Str, job: Job, news: News) {
  for id in db.trainees.all().keys() {
    is_concerned = db.trainees.get(id)?.is_active == true
      and (standings.progress_of(db, id, job.kind_id).next_place() is not none
        or (news is :kind_changed and job.volunteers.has(id)))
    if is_concerned { tell(db, edit tx, id, job_id, news) }
  }
}

// Tells whoever posted the job, or every senior if they can no longer see to its crew.
pub fn tell_seniors(db: State, edit tx: Tx, job_id: Str, job: Job, news: News) {
  if tx.members.get(job.senior_id) is some(poster) and access.may_fill_places(poster) {
    return tell(db, edit tx, job.senior_id, job_id, news)
  }

  for member in tx.members.list().items {
    if access.may_fill_places(member) { tell(db, edit tx, member.id, job_id, news) }
  }
}

fn Notice.job(self, db: State) -> Job {
  db.jobs.get(@job_id else never) else panic("a job is never removed")
}

// How things stand for a notice's reader as it's sent, and so what they can do about its job.
data Situation {
  is_in_training: Bool,
  is_called_off: Bool = false,
  may_volunteer: Bool = false,
  may_take_name_off: Bool = false,
  may_fill_places: Bool = false,
}

fn Notice.situation(self, db: State, reader: Member, local: ServerZone, now: Moment) -> Situation {
  is_in_training = db.trainees.get(@person_id)?.is_active == true
  job_id = @job_id else return Situation { is_in_training }
  job = @job(db)
  if job.stage(calendar.today(local, now)) is not :upcoming {
    return Situation { is_in_training, is_called_off: job.status is :called_off }
  }

  is_name_down = job.volunteers.has(@person_id)
  Situation {
    is_in_training,
    may_volunteer: is_in_training
      and not is_name_down
      and standings.progress_of(db, @person_id, job.kind_id).next_place() is not none
      and not answers.has_volunteered_too_often(db, @person_id, job_id, now),
    may_take_name_off: is_in_training and is_name_down,
    may_fill_places: access.may_fill_places(reader),
  }
}

fn Notice.is_still_true(self, db: State, situation: Situation) -> Bool {
  match @news {
    :posted => situation.may_volunteer
    :changed | :kind_changed => @job(db).status is :open
    :called_off => true
    :confirmed(place) => @job(db).status is :open and @job(db).crew.holder(place) == @person_id
    :released => @job(db).crew.place_of(@person_id) is none
    :place_given_up(place) | :place_left(place, _) =>
      @job(db).status is :open and @job(db).crew.holder(place) is none
    :judged(kind_id, place, verdict) => {
      turns = standings.progress_of(db, @person_id, kind_id).turns
      turns.last_where(turn => turn.place == place)?.verdict == verdict
    }
  }
}

// Returns the mail's subject and text, or none if later changes have overtaken it.
fn Notice.write(self, db: State, situation: Situation) -> (Text, Text)? {
  if not @is_still_true(db, situation) { return none }

  (headline, advice) = wording(@news, @sender, situation)
  if @news is :judged(kind_id, _, _) {
    kind = (db.kinds.get(kind_id) else panic("a kind that has turns is never removed")).name
    outlook = match standings.progress_of(db, @person_id, kind_id).next_place() {
      some(place) => "your next step is to {place.name}"
      none => "you've finished"
    }

    return ("{headline}: {kind}", "{kind}: {outlook}.\n\n{advice}")
  }

  job = @job(db)
  (kind, day) = (db.kind_of(job).name, written(job.plan.day))
  starts = zone.format("%-I:%M %p", job.plan.day.at(job.plan.time))
  ("{headline}: {kind}, {day}", "{kind} at {job.plan.site}, {day}, {starts}.\n\n{advice}")
}

fn wording(news: News, sender: Str, situation: Situation) -> (Text, Text) {
  may_answer = situation.may_volunteer or situation.may_take_name_off
  vacancy = if situation.may_fill_places { "needs filling" } else { "is free" }
  match news {
    :posted => ("New job", "If you can come, put your name down.")
    :changed => {
      advice = if may_answer { " Check that your answer still stands." } else { "" }
      ("Changed", "{sender} changed its day, time or well.{advice}")
    }
    :kind_changed => {
      advice = if may_answer { ", and that your answer still stands" } else { "" }
      ("Changed", "{sender} changed the kind of job. Check its day, time and well too{advice}.")
    }
    :called_off => {
      outlook = if situation.is_in_training { " You keep your place in line." } else { "" }
      ("Called off", "{sender} called it off.{outlook}")
    }
    :confirmed(place) => (
      "You're to {place.name}",
      if situation.may_take_name_off {
        "If you can't come after all, say so, and the place goes to the next in line."
      } else {
        "{sender} confirmed your place."
      },
    )
    :released => {
      called_off = if situation.is_called_off { " The job has been called off." } else { "" }
      outlook = outlook_once_released(situation.is_in_training, situation.may_volunteer)
      ("You're off the crew", "{sender} released you.{called_off} {outlook}")
    }
    :place_given_up(place) =>
      ("A place is free", "{sender} can't come, so the place to {place.name} {vacancy}.")
    :place_left(place, leaver) =>
      ("A place is free", "{leaver} is off the crew, so the place to {place.name} {vacancy}.")
    :judged(_, place, :passed) => ("You've passed", "{sender} passed you at {place.doing}.")
    :judged(_, place, :needs_another) =>
      ("Another turn", "{sender} asked you for another turn {place.doing}. Your logbook says why.")
  }
}

table outlook_once_released(is_in_training: Bool, may_volunteer: Bool) -> Str {
  false | _     => "You're out of training."
  true  | false => "You keep your place in line."
  true  | true  => "You keep your place in line, and can put your name down again."
}

// Runs until the server stops. If mail isn't set up, account_mail logs why.
pub fn send_all() {
  (mailer, site_url) = (mail_settings.mailer(), mail_settings.site_url()) catch _ { return }

  // Each person's mails go one at a time, so that a slow one can't arrive after a newer one.
  options = queues.Options { max_concurrent_per_owner: 1 }
  Notices {}.run_calls(
    database,
    :one_peer,
    queued => send(mailer, site_url, queued),
    options: options,
  )
}

fn send(mailer: Mailer, site_url: Href, queued: queues.Job<Notice>) {
  member = database.members().get(queued.value.person_id) else return
  if not access.may_be_mailed(member) { return }
  address = smtp.Address.parse_international(member.name) else return
  (local, now) = (backend.server_zone(), Clock.now())
  db = database.state()
  situation = queued.value.situation(db, member, local, now)
  (subject, text) = queued.value.write(db, situation) else return

  link: Href = match queued.value.job_id {
    some(job_id) => "{site_url}/jobs/{job_id}"
    none => "{site_url}/trainees/{queued.value.person_id}"
  }

  message = smtp.Mail {
    sender: smtp.Mailbox { name: "Next Turn", address: mailer.sender },
    to: [smtp.Mailbox { name: "", address }],
    subject,
    text: "{text}\n\n{link}\n",
  }

  // A mailbox hides a second mail with the same key, and another try may say something new.
  key = "{queued.idempotency_key} {text}"
  with mail.Transport = mailer.relay { queues.require_sent(mail.try_send(key, message)) }
}
