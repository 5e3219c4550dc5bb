// The first screen, which lists the patterns.
import ../../src/patterns
import ./layout { Field, Shell }

view ChartScreen() at "/" in Shell {
  live titles = await Server.patterns.titles()

  <ul class="list">
    for i, title in @titles key i { <li>{title}</li> }
  </ul>
  <form on.submit={_ = await Server.patterns.create(form)}>
    <Field label="Title" name="title" required/>
    <input type="hidden" name="sizes[0].id" value="1"/>
    <Field label="Size" name="sizes[0].name" required/>
    <Field label="Cast on" name="sizes[0].cast_on" required/>
    <button class="primary">"Start the pattern"</button>
  </form>
}
