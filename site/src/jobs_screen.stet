// The first screen, which has every open job.
import icons { Icon }
import ../../src/account
import ../../src/board { JobCard }
import ./answer_bar { AnswerBar }
import ./crew_bar { CrewBar }
import ./job_forms { PostJobDialog }
import ./job_parts { DayTile, JobFacts, StageBadge }
import ./layout { Shell }
import ./slots { BriefSlots }

view JobsScreen() at "/" in Shell {
  live me = await Server.account.me()
  live cards = await Server.board.open_jobs()
  live upcoming = @cards.filter(card => card.stage is :upcoming)
  live overdue = @cards.filter(card => card.stage is :overdue)
  var is_posting = false

  <title>"Jobs · Next Turn"</title>
  <header>
    <hgroup>
      <h1>"Jobs"</h1>
      <p>"Each place goes to the volunteer who is ready for it and has waited longest."</p>
    </hgroup>
    if @me.is_senior {
      <button class="primary" on.click={@is_posting = true}>
        <Icon name={icons.plus}/>
        "Post a job"
      </button>
    }
  </header>

  // What's overdue is a senior's to deal with, so they see it first.
  if @me.is_senior { <Overdue cards={@overdue} is_senior={@me.is_senior}/> }
  <section>
    <h2>"Coming up"</h2>
    if @upcoming.is_empty() {
      <p class="empty">"Nothing is coming up. When a senior posts a job, it shows here."</p>
    }
    for card in @upcoming key card.posting.id { <Card card={card} is_senior={@me.is_senior}/> }
  </section>
  if not @me.is_senior { <Overdue cards={@overdue} is_senior={@me.is_senior}/> }
  if @is_posting { <PostJobDialog on.close={@is_posting = false}/> }
}

view Overdue(cards: List<JobCard>, is_senior: Bool) {
  if not cards.is_empty() {
    <section>
      <h2>"Waiting to be recorded"</h2>
      for card in cards key card.posting.id { <Card card={card} is_senior={is_senior}/> }
    </section>
  }
}

view Card(card: JobCard, is_senior: Bool) {
  <article class="card stack">
    <div class="job-heading">
      <DayTile day={card.posting.details.day}/>
      <div>
        <div class="row">
          <h3><a href="/jobs/{card.posting.id}">{card.kind}</a></h3>
          <StageBadge card={card}/>
        </div>
        <JobFacts card={card}/>
      </div>
    </div>
    <BriefSlots slots={card.slots}/>
    if card.mine is some(mine) { <AnswerBar card={card} mine={mine}/> }
    if is_senior { <CrewBar card={card}/> }
  </article>
}
