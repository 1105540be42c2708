// How a senior adds, edits or removes a kind of job.
import calls
import editing { Draft }
import icons { Icon }
import widgets/dialog
import widgets/menus
import ../../src/kinds { KindDetails, ListedKind }
import ./layout { Field }

pub view AddKindDialog(on.close) {
  var draft = Draft<KindDetails>.blank()

  <dialog.Dialog aria-label="Add a kind of job" on.close={on.close()}>
    <h2>"Add a kind of job"</h2>
    <form
      edits={edit @draft}
      key={1}
      on.submit={
        _ = await Server.kinds.add(form)
        on.close()
      }
    >
      <KindFields details={edit @draft}/>
      <footer>
        <button class="primary">"Add"</button>
        <button type="button" on.click={on.close()}>"Cancel"</button>
      </footer>
    </form>
  </dialog.Dialog>
}

pub view KindMenu(kind: ListedKind, is_in_use: Bool) {
  live decision = calls.deciding_on(kind)
  var is_editing = false

  action remove() {
    skip if running

    if await dialog.confirm(
      "Remove {kind.details.name}?",
      accept: "Remove it",
      is_destructive: true,
    ) {
      await Server.kinds.remove(@decision.seen)
    }
  }

  <menus.Menu class="ghost icon" aria-label="Change {kind.details.name}">
    view label() { <Icon name={icons.ellipsis}/> }
    <menus.MenuItem on.click={@is_editing = true}>"Edit"</menus.MenuItem>
    if not is_in_use {
      <menus.MenuItem on.click={remove()}>"Remove"</menus.MenuItem>
    }
  </menus.Menu>
  if @is_editing {
    <EditKindDialog kind={kind} on.close={@is_editing = false}/>
  }
}

view EditKindDialog(kind: ListedKind, on.close) {
  var draft = Draft.of(kind.details)

  <dialog.Dialog aria-label="Edit a kind of job" on.close={on.close()}>
    <h2>"Edit a kind of job"</h2>
    <form
      edits={edit @draft}
      key={kind.id}
      on.submit={
        await Server.kinds.change(kind.id, form)
        on.close()
      }
    >
      <KindFields details={edit @draft}/>
      <footer>
        <button class="primary">"Save"</button>
        <button type="button" on.click={on.close()}>"Cancel"</button>
      </footer>
    </form>
  </dialog.Dialog>
}

view KindFields(edit details: Draft<KindDetails>) {
  <Field label="Name" value={edit @details.name} required/>
  <label>"What there is to learn" <textarea value={edit @details.about}></textarea></label>
}
