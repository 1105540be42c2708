// The dialogs in which a senior posts a job or changes one.
import editing { Draft }
import router
import widgets/dialog
import ../../src/jobs { JobDetails, Posting }
import ../../src/kinds
import ./layout { Field }

pub view PostJobDialog(on.close) {
  live all_kinds = Server.kinds.list()
  var draft = Draft<JobDetails>.blank()

  <dialog.Dialog aria-label="Post a job" on.close={on.close()}>
    <h2>"Post a job"</h2>
    if @all_kinds is some(listed) and listed.is_empty() {
      <p>"There are no kinds of job yet. " <a href="/lines">"Add some first."</a></p>
    } else {
      <form
        edits={edit @draft}
        key={1}
        on.submit={
          id = await Server.jobs.post(form)
          router.push("/jobs/{id}")
        }
      >
        <label>
          "Kind of job"
          <select name="kind_id" required>
            <option value="">"Choose…"</option>
            for kind in @all_kinds else [] { <option value={kind.id}>{kind.details.name}</option> }
          </select>
        </label>
        <JobFields details={edit @draft}/>
        <footer>
          <button class="primary">"Post"</button>
          <button type="button" on.click={on.close()}>"Cancel"</button>
        </footer>
      </form>
    }
  </dialog.Dialog>
}

pub view ChangeJobDialog(posting: Posting, on.close) {
  var draft = Draft.of(posting.details)

  <dialog.Dialog aria-label="Change the job" on.close={on.close()}>
    <h2>"Change the job"</h2>
    <form
      edits={edit @draft}
      key={posting.id}
      on.submit={
        await Server.jobs.change(posting.id, form)
        on.close()
      }
    >
      <JobFields details={edit @draft}/>
      <footer>
        <button class="primary">"Save"</button>
        <button type="button" on.click={on.close()}>"Cancel"</button>
      </footer>
    </form>
  </dialog.Dialog>
}

view JobFields(edit details: Draft<JobDetails>) {
  <Field label="Well or lease" value={edit @details.site} required/>
  <div class="pair">
    <Field label="Day" type="date" value={edit @details.day} required/>
    <Field label="Starts at" type="time" value={edit @details.time} required/>
  </div>
  <label>
    "Notes"
    <textarea placeholder="Where to meet, and what to bring" value={edit @details.notes}></textarea>
  </label>
}
