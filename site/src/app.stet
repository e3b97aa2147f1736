// A dispatch console that runs one rainy hour under two policies, side by side.
import icons { Icon }
import ./state/background { Background, WithWorker }
import ./state/experiment
import ./views/about { About }
import ./views/charts { Trends }
import ./views/closer_look { CloserLook }
import ./views/controls { Controls }
import ./views/landmarks { page_top }
import ./views/live_map { Legend }
import ./views/policy_panel { PolicyPanel }
import ./views/stray_presses/second_press
import ./views/timeline { Timeline }

with Background = WithWorker {}

view Page() {
  var shows_about = false

  <main id={page_top} class="console dark" on.mount={second_press.guard()}>
    <header>
      <h1>"Motorcycle Taxis in the Rain"</h1>
      <p>
        "Two identical fleets get the same requests. Watch the "
        <b>"empty rides"</b>
        " grow when the rain comes."
      </p>
      <button class="ghost small" on.click={@shows_about = true}>
        <Icon name={icons.info}/>"How it works"
      </button>
    </header>
    <Timeline/>
    <Legend/>
    <div class="desk">
      <div class="policies">
        <PolicyPanel
          run={experiment.comparison.nearest}
          tally={experiment.nearest_now}
          history={experiment.nearest_history}
        />
        <PolicyPanel
          run={experiment.comparison.pooled}
          tally={experiment.pooled_now}
          history={experiment.pooled_history}
        />
      </div>
      <Controls/>
      <Trends/>
      <CloserLook/>
    </div>
    if @shows_about { <About on.close={@shows_about = false}/> }
  </main>
}
