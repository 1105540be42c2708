// The words of each mail about a job or a verdict.
import zone
import ../calendar { written }
import ../notices { JobNews, Judgment }
import ./situation { JobSituation, VerdictSituation }

pub data Letter { subject: Text, text: Text }

pub fn about_job(news: JobNews, sender: Str, situation: JobSituation) -> Letter {
  (headline, advice) = headline_and_advice(news, sender, situation)
  (kind, plan) = (situation.kind, situation.plan)
  (day, starts) = (written(plan.day), zone.format("%-I:%M %p", plan.day.at(plan.time)))
  Letter {
    subject: "{headline}: {kind}, {day}",
    text: "{kind} at {plan.site}, {day}, {starts}.\n\n{advice}",
  }
}

fn headline_and_advice(news: JobNews, sender: Str, situation: JobSituation) -> (Text, Text) {
  may_answer = situation.may_volunteer or situation.may_take_name_off
  vacancy = if situation.may_fill_places { "needs filling" } else { "is free" }
  match news {
    :posted => ("New job", "If you can come, put your name down.")
    :changed => {
      advice = if may_answer { " Check that your answer still stands." } else { "" }
      ("Changed", "{sender} changed its day, time or well.{advice}")
    }
    :kind_changed => {
      advice = if may_answer { ", and that your answer still stands" } else { "" }
      ("Changed", "{sender} changed the kind of job. Check its day, time and well too{advice}.")
    }
    :called_off => {
      outlook = if situation.is_in_training { " You keep your place in line." } else { "" }
      ("Called off", "{sender} called it off.{outlook}")
    }
    :confirmed(place) => (
      "You're to {place.name}",
      if situation.may_take_name_off {
        "If you can't come after all, say so, and the place goes to the next in line."
      } else {
        "{sender} confirmed your place."
      },
    )
    :released => {
      called_off = if situation.is_called_off { " The job has been called off." } else { "" }
      outlook = outlook_once_released(situation.is_in_training, situation.may_volunteer)
      ("You're off the crew", "{sender} released you.{called_off} {outlook}")
    }
    :place_given_up(place) =>
      ("A place is free", "{sender} can't come, so the place to {place.name} {vacancy}.")
    :place_left(place, leaver) =>
      ("A place is free", "{leaver} is off the crew, so the place to {place.name} {vacancy}.")
  }
}

table outlook_once_released(is_in_training: Bool, may_volunteer: Bool) -> Str {
  false | _     => "You're out of training."
  true  | false => "You keep your place in line."
  true  | true  => "You keep your place in line, and can put your name down again."
}

// It gives no reason, since that's only for their logbook.
pub fn about_verdict(judgment: Judgment, sender: Str, situation: VerdictSituation) -> Letter {
  doing = judgment.place.doing
  (headline, story): (Text, Text) = match judgment.verdict {
    :passed => ("You've passed", "{sender} passed you at {doing}.")
    :needs_another =>
      ("Another turn", "{sender} asked you for another turn {doing}. Your logbook says why.")
  }

  outlook = match situation.next_place {
    some(place) => "your next step is to {place.name}"
    none => "you've finished"
  }

  Letter {
    subject: "{headline}: {situation.kind}",
    text: "{situation.kind}: {outlook}.\n\n{story}",
  }
}
