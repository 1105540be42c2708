// The dialogs in which a senior posts a job or changes one.
import editing { Draft }
import router
import widgets/dialog
import ../../src/board { JobCard }
import ../../src/jobs { JobDetails }
import ../../src/kinds { KindDetails, ListedKind }
import ./layout { Field }

pub view PostJobDialog(on.close) {
  live all_kinds = Server.kinds.list()
  var draft = Draft<JobDetails>.blank()

  <dialog.Dialog aria-label="Post a job" on.close={on.close()}>
    <h2>"Post a job"</h2>
    if @all_kinds is some(listed) and listed.is_empty() {
      <p>"There are no kinds of job yet. " <a href="/lines">"Add some first."</a></p>
    } else {
      <form
        edits={edit @draft}
        key={1}
        on.submit={
          id = await Server.jobs.post(form)
          router.push("/jobs/{id}")
        }
      >
        <JobFields details={edit @draft} all_kinds={@all_kinds else []}/>
        <footer>
          <button class="primary">"Post"</button>
          <button type="button" on.click={on.close()}>"Cancel"</button>
        </footer>
      </form>
    }
  </dialog.Dialog>
}

pub view ChangeJobDialog(card: JobCard, on.close) {
  live all_kinds = Server.kinds.list()
  var draft = Draft.of(card.posting.details)

  // Until the list has come, the form offers just this, so that it can already be saved.
  live present_kind = ListedKind {
    id: card.posting.details.kind_id,
    details: KindDetails { name: card.kind },
  }

  <dialog.Dialog aria-label="Change the job" on.close={on.close()}>
    <h2>"Change the job"</h2>
    <form
      edits={edit @draft}
      key={card.posting.id}
      on.submit={
        await Server.jobs.change(card.posting.id, form)
        on.close()
      }
    >
      <JobFields details={edit @draft} all_kinds={@all_kinds else [@present_kind]}/>
      <footer>
        <button class="primary">"Save"</button>
        <button type="button" on.click={on.close()}>"Cancel"</button>
      </footer>
    </form>
  </dialog.Dialog>
}

view JobFields(edit details: Draft<JobDetails>, all_kinds: List<ListedKind>) {
  <label>
    "Kind of job"
    <select value={edit @details.kind_id} required>
      <option value="">"Choose…"</option>
      for kind in all_kinds { <option value={kind.id}>{kind.details.name}</option> }
    </select>
  </label>
  <Field label="Well or lease" value={edit @details.site} required/>
  <div class="pair">
    <Field label="Day" type="date" value={edit @details.day} required/>
    <Field label="Starts at" type="time" value={edit @details.time} required/>
  </div>
  <label>
    "Notes"
    <textarea placeholder="Where to meet, and what to bring" value={edit @details.notes}></textarea>
  </label>
}
