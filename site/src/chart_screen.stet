// The first screen, which lists the patterns.
import router
import ../../src/patterns
import ../../src/sample
import ./layout { Shell }

view ChartScreen() at "/" in Shell {
  live titles = await Server.patterns.titles()

  <a class="button primary" href="/new">"New pattern"</a>
  <button
    on.click={
      id = await Server.sample.add()
      router.push("/patterns/{id}")
    }
  >
    "Try a sample"
  </button>
  <ul class="list">
    for i, title in @titles key i { <li>{title}</li> }
  </ul>
}
