// The first screen, which lists the patterns.
import ../../src/patterns
import ./layout { Shell }

view ChartScreen() at "/" in Shell {
  live titles = await Server.patterns.titles()

  <a class="button primary" href="/new">"New pattern"</a>
  <ul class="list">
    for i, title in @titles key i { <li>{title}</li> }
  </ul>
}
