// Mail about jobs and verdicts. Pumpers are out on their routes, and would otherwise miss a chance
// for want of opening the page. Each notice is saved in the change that causes it, and sent
// afterward.
import json { Json }
import smtp
import zone
import server/backend { Tx }
import server/jobs as queues
import server/mail
import /share/places { Place }
import /share/verdicts { Verdict }
import ./access
import ./account { name_of }
import ./calendar { written }
import ./mail_settings { Mailer }
import ./model/job { Job }
import ./standings
import ./state { database, State }

pub type News =
  | posted
  | changed
  | kind_changed
  | called_off
  | confirmed(Place)
  | released
  | place_given_up(Place)
  | place_left(place: Place, leaver: Text)  // with their name
  | judged(kind_id: Text, place: Place, verdict: Verdict)

News is Json

// A retry can be overtaken by later news, so this holds no text. The mail is written as it's sent,
// from how things stand then. `sender` is the name of whoever made the change. A verdict's notice
// has no job.
data Notice { person_id: Text, job_id: Text?, news: News, sender: Text }

Notice is Json {
  is_saved = true
  version = 2

  fn upgrade(take old: NoticeV1) -> Notice {
    news = all_news.first_where(it => {
      (headline, advice) = wording(it, "")
      old.subject.starts_with(headline) and old.text.ends_with(advice)
    })

    Notice {
      person_id: old.person_id,
      job_id: old.job_id,
      news: news else :changed,
      sender: "Someone",
    }
  }
}

// What the last release may have left in the queue.
data NoticeV1 { person_id: Text, job_id: Text, subject: Text, text: Text }
NoticeV1 is Json

const all_news: List<News> = [:posted, :changed, :called_off, :released]
  + Place.all.flat_map(place => [News.confirmed(place), News.place_given_up(place)])

data Notices {}

Notices is queues.Queue {
  name = "notices"
  Value = Notice
}

pub fn tell(db: State, edit tx: Tx, person_id: Str, job_id: Text?, news: News) {
  notice = Notice { person_id, job_id, news, sender: name_of(db, tx.user_id) }
  Notices {}.add(edit tx, person_id, notice)
}

pub fn tell_verdict(
  db: State,
  edit tx: Tx,
  trainee_id: Str,
  kind_id: Str,
  place: Place,
  verdict: Verdict,
) {
  tell(db, edit tx, trainee_id, none, :judged(kind_id, place, verdict))
}

// Tells every trainee who still has something to learn from this kind of job. A change of kind is
// also news to a volunteer who has finished the new one, and so won't be proposed.
pub fn tell_learners(db: State, edit tx: Tx, job_id: Str, job: Job, news: News) {
  for id in db.trainees.all().keys() {
    is_concerned = db.trainees.get(id)?.is_active == true
      and (standings.progress_of(db, id, job.kind_id).next_place() is not none
        or (news is :kind_changed and job.volunteers.has(id)))
    if is_concerned { tell(db, edit tx, id, job_id, news) }
  }
}

// Tells whoever posted the job, or every senior if they can no longer see to its crew.
pub fn tell_seniors(db: State, edit tx: Tx, job_id: Str, job: Job, news: News) {
  if tx.members.get(job.senior_id) is some(poster) and access.may_fill_places(poster) {
    return tell(db, edit tx, job.senior_id, job_id, news)
  }

  for member in tx.members.list().items {
    if access.may_fill_places(member) { tell(db, edit tx, member.id, job_id, news) }
  }
}

fn Notice.job(self, db: State) -> Job {
  db.jobs.get(@job_id else never) else panic("a job is never removed")
}

fn Notice.is_still_true(self, db: State) -> Bool {
  match @news {
    :posted | :changed | :kind_changed => @job(db).status is :open
    :called_off => true
    :confirmed(place) => @job(db).status is :open and @job(db).crew.holder(place) == @person_id
    :released => @job(db).crew.place_of(@person_id) is none
    :place_given_up(place) | :place_left(place, _) =>
      @job(db).status is :open and @job(db).crew.holder(place) is none
    :judged(kind_id, place, verdict) => {
      turns = standings.progress_of(db, @person_id, kind_id).turns
      turns.last_where(turn => turn.place == place)?.verdict == verdict
    }
  }
}

// Returns the mail's subject and text, or none if later changes have overtaken it.
fn Notice.write(self, db: State) -> (Text, Text)? {
  if not @is_still_true(db) { return none }

  (headline, advice) = wording(@news, @sender)
  if @news is :judged(kind_id, _, _) {
    kind = (db.kinds.get(kind_id) else panic("a kind that has turns is never removed")).name
    outlook = match standings.progress_of(db, @person_id, kind_id).next_place() {
      some(place) => "your next step is to {place.name}"
      none => "you've finished"
    }

    return ("{headline}: {kind}", "{kind}: {outlook}.\n\n{advice}")
  }

  job = @job(db)
  (kind, day) = (db.kind_of(job).name, written(job.plan.day))
  starts = zone.format("%-I:%M %p", job.plan.day.at(job.plan.time))
  ("{headline}: {kind}, {day}", "{kind} at {job.plan.site}, {day}, {starts}.\n\n{advice}")
}

fn wording(news: News, sender: Str) -> (Text, Text) {
  match news {
    :posted => ("New job", "If you can come, put your name down.")
    :changed =>
      ("Changed", "{sender} changed its day, time or well. Check that your answer still stands.")
    :kind_changed => (
      "Changed",
      "{sender} changed the kind of job. Check its day, time and well too, and that your answer still stands.",
    )
    :called_off => ("Called off", "{sender} called it off. You keep your place in line.")
    :confirmed(place) => (
      "You're to {place.name}",
      "If you can't come after all, say so, and the place goes to the next in line.",
    )
    :released => (
      "You're off the crew",
      "{sender} released you. You keep your place in line, and can put your name down again.",
    )
    :place_given_up(place) =>
      ("A place is free", "{sender} can't come, so the place to {place.name} needs filling.")
    :place_left(place, leaver) =>
      ("A place is free", "{leaver} is off the crew, so the place to {place.name} needs filling.")
    :judged(_, place, :passed) => ("You've passed", "{sender} passed you at {place.doing}.")
    :judged(_, place, :needs_another) =>
      ("Another turn", "{sender} asked you for another turn {place.doing}. Your logbook says why.")
  }
}

// Runs until the server stops. If mail isn't set up, account_mail logs why.
pub fn send_all() {
  (mailer, site_url) = (mail_settings.mailer(), mail_settings.site_url()) catch _ { return }

  // Each person's mails go one at a time, so that a slow one can't arrive after a newer one.
  options = queues.Options { max_concurrent_per_owner: 1 }
  Notices {}.run_calls(
    database,
    :one_peer,
    queued => send(mailer, site_url, queued),
    options: options,
  )
}

fn send(mailer: Mailer, site_url: Href, queued: queues.Job<Notice>) {
  member = database.members().get(queued.value.person_id) else return
  if not access.may_be_mailed(member) { return }
  address = smtp.Address.parse_international(member.name) else return
  (subject, text) = queued.value.write(database.state()) else return

  link: Href = match queued.value.job_id {
    some(job_id) => "{site_url}/jobs/{job_id}"
    none => "{site_url}/trainees/{queued.value.person_id}"
  }

  message = smtp.Mail {
    sender: smtp.Mailbox { name: "Next Turn", address: mailer.sender },
    to: [smtp.Mailbox { name: "", address }],
    subject,
    text: "{text}\n\n{link}\n",
  }

  // A mailbox hides a second mail with the same key, and another try may say something new.
  key = "{queued.idempotency_key} {text}"
  with mail.Transport = mailer.relay { queues.require_sent(mail.try_send(key, message)) }
}
