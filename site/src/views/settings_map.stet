// A heat map of completed trips under every setting, and a few sentences on what it shows.
import ../report/sweep { Trial }
import ../state/experiment
import ../state/trials
import ./settings_grid { Baseline, BaselineChoice, GridCell, PendingCell, SettingsGrid }
import ./words

// A cell's color is at its strongest for a difference of this many trips.
table full_color(against: Baseline) -> F64 {
  :no_wait       => 80.0
  :nearest_rider => 450.0
}

var baseline = Baseline.no_wait

fn difference(trial: Trial) -> Int {
  match @baseline {
    :no_wait => trial.gain_from_waiting()
    :nearest_rider => trial.completed - experiment.nearest_at_end.passengers.completed
  }
}

pub view SettingsMap() {
  <div class="settings-map">
    <div class="heat">
      <BaselineChoice baseline={edit @baseline}/>
      <SettingsGrid aria-label="Completed trips" aria-busy={not trials.is_complete}>
        view cell(settings) {
          if trials.done.first_where(trial => trial.settings == settings) is some(trial) {
            <Cell trial={trial}/>
          } else {
            <PendingCell/>
          }
        }
      </SettingsGrid>
    </div>
    <div class="findings">
      <p>
        "This same evening, run under all {trials.total} settings. Each cell has the trips"
        " completed by 18:00. Pick one to watch it."
      </p>
      if trials.is_complete {
        <Findings/>
      } else {
        <p role="status">"Running the evening again…"</p>
      }
    </div>
  </div>
}

view Cell(trial: Trial) {
  live change = difference(trial)

  <GridCell
    settings={trial.settings}
    gain={F64(@change) / full_color(@baseline)}
    aria-label="{words.setting(trial.settings)}: {trial.completed} trips"
  >
    <b>{trial.completed.with_commas()}</b>
    <small>{words.signed(@change)}</small>
  </GridCell>
}

view Findings() {
  if sweep.best_wait(trials.done) is some(trial) {
    <Finding class="helps" title="Waiting helps most" trial={trial}>
      "{against_no_wait(trial)} A pause gathers more riders and passengers to choose between."
    </Finding>
  } else {
    <div class="helps">
      <h3>"Waiting doesn't help this evening"</h3>
      <p>
        "At every radius it adds under 2% to the trips, if anything."
        " It tends to pay when riders are just a little short."
      </p>
    </div>
  }
  if sweep.worst_wait(trials.done) is some(trial) {
    <Finding class="hurts" title="Waiting hurts most" trial={trial}>
      "{against_no_wait(trial)} People give up before their pool closes."
    </Finding>
  }
  if sweep.most_trips(trials.done) is some(trial) {
    <Finding class="best" title="Most trips of all" trial={trial}>{against_nearest(trial)}</Finding>
  }
  <small>"Differences of ten or twenty can be luck. Try another day to see which ones last."</small>
}

fn against_nearest(trial: Trial) -> Text {
  nearest = experiment.nearest_at_end.passengers.completed
  "That completes {words.trips_against(trial.completed, nearest)} nearest rider."
}

fn against_no_wait(trial: Trial) -> Text {
  "That completes {words.trips_against(trial.completed, trial.without_waiting)} solving every second."
}

view Finding(title: Str, trial: Trial, children: view(), ...div) {
  <div ...>
    <h3>
      "{title}: "
      <button class="link" on.click={experiment.tune(trial.settings)}>
        {words.setting(trial.settings)}
      </button>
    </h3>
    <p>children()</p>
  </div>
}
