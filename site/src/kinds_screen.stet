// The kinds of job.
import ../../src/kinds
import ./layout { Field, Shell }

view KindsScreen() at "/lines" in Shell {
  live all_kinds = await Server.kinds.list()

  <h1>"Kinds of job"</h1>
  <ul class="list">
    for kind in @all_kinds { <li>{kind.details.name}</li> }
  </ul>
  <form
    on.submit={
      _ = await Server.kinds.add(form)
      form.reset()
    }
  >
    <Field label="Name" name="name" required/>
    <button class="primary">"Add"</button>
  </form>
}
