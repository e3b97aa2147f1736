// A heat map of completed trips under every setting, and a few sentences on what it shows.
import ../dispatch/policy { offered }
import ../report/baseline { Baseline }
import ../report/heat_map as report { Cell }
import ../state/experiment
import ../state/heat_map
import ./setting_link { SettingLink }
import ./settings_grid { BaselineChoice, GridCell, PendingCell, SettingsGrid }
import ./words

// A cell's color is at its strongest for a difference of this many trips.
table full_color(against: Baseline) -> F64 {
  :no_wait       => 80.0
  :nearest_rider => 450.0
}

var baseline = Baseline.no_wait

fn difference(cell: Cell) -> Int {
  nearest = experiment.nearest_at_end.passengers.completed
  cell.completed - report.trips_under(heat_map.cells, nearest, @baseline.policy_for(cell.settings))
}

pub view HeatMap() {
  <div class="heat-map">
    <div class="heat">
      <BaselineChoice baseline={edit @baseline}/>
      <SettingsGrid aria-label="Completed trips" aria-busy={not heat_map.is_complete}>
        view cell(settings) {
          if heat_map.cells.first_where(cell => cell.settings == settings) is some(cell) {
            <TripsCell cell={cell}/>
          } else {
            <PendingCell/>
          }
        }
      </SettingsGrid>
    </div>
    <div class="findings">
      <p>
        "This same evening, run under all {offered.size} settings. Each cell has the trips"
        " completed by 18:00. Pick one to watch it."
      </p>
      if heat_map.is_complete {
        <Findings/>
      } else {
        <p role="status">"Running the evening again…"</p>
      }
    </div>
  </div>
}

view TripsCell(cell: Cell) {
  live change = difference(cell)

  <GridCell
    settings={cell.settings}
    gain={F64(@change) / full_color(@baseline)}
    aria-label="{words.setting(cell.settings)}: {cell.completed} trips"
  >
    <b>{cell.completed.with_commas()}</b>
    <small>{words.signed(@change)}</small>
  </GridCell>
}

view Findings() {
  if report.best_wait(heat_map.cells) is some(cell) {
    <Finding class="helps" title="Waiting helps most" cell={cell}>
      "{against_no_wait(cell)} A pause gathers more riders and passengers to choose between."
    </Finding>
  } else {
    <div class="helps">
      <h3>"Waiting doesn't help this evening"</h3>
      <p>
        "At every radius it adds under 2% to the trips, if anything."
        " It tends to pay when riders are just a little short."
      </p>
    </div>
  }
  if report.worst_wait(heat_map.cells) is some(cell) {
    <Finding class="hurts" title="Waiting hurts most" cell={cell}>
      "{against_no_wait(cell)} People give up before their pool closes."
    </Finding>
  }
  if report.most_trips(heat_map.cells) is some(cell) {
    <Finding class="best" title="Most trips of all" cell={cell}>{against_nearest(cell)}</Finding>
  }
  <small>"Differences of ten or twenty can be luck. Try another day to see which ones last."</small>
}

fn against_nearest(cell: Cell) -> Text {
  nearest = experiment.nearest_at_end.passengers.completed
  "That completes {words.trips_against(cell.completed, nearest)} nearest rider."
}

fn against_no_wait(cell: Cell) -> Text {
  "That completes {words.trips_against(cell.completed, cell.without_waiting)} solving every second."
}

view Finding(title: Str, cell: Cell, children: view(), ...div) {
  <div ...>
    <h3>"{title}: "<SettingLink settings={cell.settings}/></h3>
    <p>children()</p>
  </div>
}
