// The queue of mail about jobs and verdicts, and the forms in which it's saved. A notice is added
// in the change that causes it. The files in mail/ choose its readers, and then write and send it.
import json { Json }
import server/backend { Tx }
import server/jobs as queues
import /share/places { Place }
import /share/verdicts { Verdict }
import ./account { name_of }
import ./state { State }

// What a notice is about. A retry can be overtaken by later news, so this holds no text.
pub type Topic = job(id: Text, news: JobNews) | verdict(Judgment)

pub type JobNews =
  | posted
  | changed
  | kind_changed
  | called_off
  | confirmed(Place)
  | released
  | place_given_up(Place)
  | place_left(place: Place, leaver: Text)  // with their name

// The verdict on the reader's last turn at one step.
pub data Judgment { kind_id: Text, place: Place, verdict: Verdict }

pub data Notices {}

pub Notices is queues.Queue {
  name = "notices"
  Value = Notice
}

pub fn add(db: State, edit tx: Tx, person_id: Str, take topic: Topic) {
  Notices {}.add(edit tx, person_id, Notice(person_id, topic, name_of(db, tx.user_id)))
}

// ## How a notice is saved

// Verdicts came after this form was fixed, so theirs is a case of News that has no `job_id`. Only
// `new` and `topic` need to know that. `sender` is the name of whoever made the change.
pub type Notice {
  pub readonly person_id: Text,
  job_id: Text?,
  news: News,
  pub readonly sender: Text,
}

type News =
  | posted
  | changed
  | kind_changed
  | called_off
  | confirmed(Place)
  | released
  | place_given_up(Place)
  | place_left(place: Place, leaver: Text)
  | judged(kind_id: Text, place: Place, verdict: Verdict)

News is Json

pub Notice is Json {
  is_saved = true
  version = 2

  fn upgrade(take old: NoticeV1) -> Notice {
    Notice { person_id: old.person_id, job_id: old.job_id, news: old.news(), sender: "Someone" }
  }
}

fn Notice.new(person_id: Str, take topic: Topic, take sender: Text) -> Notice {
  claim result.topic() == old topic

  (job_id, news): (Text?, News) = match take topic {
    :verdict(judgment) => (none, :judged(judgment.kind_id, judgment.place, judgment.verdict))
    :job(id, job_news) => (id, job_news.saved())
  }

  Notice { person_id, job_id, news, sender }
}

table JobNews.saved(self) -> News {
  :posted                    => :posted
  :changed                   => :changed
  :kind_changed              => :kind_changed
  :called_off                => :called_off
  :confirmed(place)          => :confirmed(place)
  :released                  => :released
  :place_given_up(place)     => :place_given_up(place)
  :place_left(place, leaver) => :place_left(place, leaver)
}

pub fn Notice.topic(self) -> Topic {
  job_news: JobNews = match @news {
    :judged(kind_id, place, verdict) => return :verdict(Judgment { kind_id, place, verdict })
    :posted => :posted
    :changed => :changed
    :kind_changed => :kind_changed
    :called_off => :called_off
    :confirmed(place) => :confirmed(place)
    :released => :released
    :place_given_up(place) => :place_given_up(place)
    :place_left(place, leaver) => :place_left(place, leaver)
  }

  :job(@job_id else panic("a job's news is saved with its id"), job_news)
}

// At first a notice was queued with its text already written, and some may still be waiting.
data NoticeV1 { person_id: Text, job_id: Text, subject: Text, text: Text }
pub NoticeV1 is Json

// This goes by the words that mail had then, and not by today's.
fn NoticeV1.news(self) -> News {
  for place in Place.all {
    if @subject.starts_with("You're to {place.name}") { return :confirmed(place) }
    if @text.ends_with("the place to {place.name} needs filling.") { return :place_given_up(place) }
  }

  match @subject.cut(':').0 {
    "New job" => :posted
    "Called off" => :called_off
    "You're off the crew" => :released
    else => :changed
  }
}
