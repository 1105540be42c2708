// The kinds of job.
import ../../src/kinds
import ./layout { Field, Layout }

view KindsScreen() at "/" in Layout {
  live all_kinds = await Server.kinds.list()

  <header>
    <h1>"Kinds of job"</h1>
    <a href="/account">"Your account"</a>
    <button on.click={Server.sign_out("/")}>"Sign out"</button>
  </header>
  <ul class="list">
    for kind in @all_kinds { <li>{kind.details.name}</li> }
  </ul>
  <form
    on.submit={
      _ = await Server.kinds.add(form)
      form.reset()
    }
  >
    <Field label="Name" name="name" required/>
    <button class="primary">"Add"</button>
  </form>
}
