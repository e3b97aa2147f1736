// A dispatch console that runs one rainy hour under two policies, side by side.
import ./state/experiment
import ./views/charts { Trends }
import ./views/controls { Controls }
import ./views/live_map { Legend }
import ./views/policy_panel { PolicyPanel }
import ./views/studies { Studies }
import ./views/timeline { Timeline }

view Page() {
  <main id="top" class="console dark">
    <header>
      <h1>"Motorcycle Taxis in the Rain"</h1>
      <p>"One city, one fleet, the same requests. Two ways to decide who picks up whom."</p>
    </header>
    <Timeline/>
    <div class="desk">
      <Controls/>
      <div class="screens">
        <div class="policies">
          <PolicyPanel
            run={experiment.comparison.nearest}
            tally={experiment.nearest_now}
            history={experiment.nearest_history}
          />
          <PolicyPanel
            run={experiment.comparison.pooled}
            tally={experiment.pooled_now}
            history={experiment.pooled_history}
          />
        </div>
        <Legend/>
        <Trends/>
        <Studies/>
      </div>
    </div>
  </main>
}
