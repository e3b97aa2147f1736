// A dispatch console that runs one rainy hour under two policies, side by side.
import ./state/experiment
import ./views/live_map { LiveMap }
import ./views/timeline { Timeline }

view Page() {
  <main class="console dark">
    <header>
      <h1>"Motorcycle Taxis in the Rain"</h1>
      <p>"One city, one fleet, the same requests. Two ways to decide who picks up whom."</p>
    </header>
    <Timeline/>
    <div class="policies">
      <LiveMap run={experiment.comparison.nearest} title="Nearest rider"/>
      <LiveMap run={experiment.comparison.pooled} title="Pooled"/>
    </div>
  </main>
}
