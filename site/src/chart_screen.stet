// The first screen, which lists the patterns.
import ../../src/patterns
import ./layout { Field, Layout }

view ChartScreen() at "/" in Layout {
  live titles = await Server.patterns.titles()

  <button on.click={Server.sign_out("/")}>"Sign out"</button>
  <ul class="list">
    for i, title in @titles key i { <li>{title}</li> }
  </ul>
  <form on.submit={_ = await Server.patterns.create(form)}>
    <Field label="Title" name="title" required/>
    <button class="primary">"Start the pattern"</button>
  </form>
}
