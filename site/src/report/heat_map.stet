// The heat map's cells, which are one evening under every setting, and what stands out among them.
import ../dispatch/policy { Policy, Settings, Window, no_wait, windows }
import ../dispatch/run { Run }
import ../world/city { City, Meters }
import ../world/evening { Evening, Scenario }
import ../world/weather { hour }
import ./tally

// `without_waiting` is what the same radius completes when it's solved every second.
pub data Cell { key settings: Settings, completed: Int, without_waiting: Int }

pub fn Cell.gain_from_waiting(self) -> Int { @completed - @without_waiting }

// What the pooled side's figure comes to at 18:00, if the console is set to this.
spec fn trips_if_chosen(scenario: Scenario, settings: Settings) -> Int {
  shown = Run(City(), Evening(City(), scenario), :pooled(settings))
  tally.count_passengers(shown, hour).completed
}

// One radius with each window. This runs in a worker, where it's quicker to build the city again
// than to be sent a copy.
pub fn row_of(scenario: Scenario, radius: Meters) -> List<Cell> {
  claim result.size == windows.size
  claim every i, cell in result {
    cell.settings == Settings { radius, window: windows[i] }
      and cell.completed == trips_if_chosen(scenario, cell.settings)
      and cell.without_waiting == trips_if_chosen(scenario, Settings { radius, window: 1 })
  }

  city = City()
  evening = Evening(city, scenario)
  counts = windows.map(window => completed(city, evening, radius, window))
  List.filled_by(windows.size, i => Cell {
    settings: Settings { radius, window: windows[i] },
    completed: counts[i],
    without_waiting: counts[0],
  })
}

expect windows[0] == no_wait

fn completed(city: City, evening: Evening, radius: Meters, window: Window) -> Int {
  tally.count_passengers(Run(city, evening, :pooled(Settings { radius, window })), hour).completed
}

// Nearest rider has no cell, so its trips are passed in.
pub fn trips_under(cells: [Cell], nearest_trips: Int, policy: Policy) -> Int {
  claim if policy is :nearest_rider { result == nearest_trips }
  claim if policy is :pooled(settings) {
    any cell in cells { cell.settings == settings and cell.completed == result }
  }

  :pooled(wanted) = policy else return nearest_trips
  found = cells.first_where(cell => cell.settings == wanted) else panic("its row isn't filled yet")
  found.completed
}

pub fn most_trips(cells: [Cell]) -> Cell? {
  claim (result is none) == cells.is_empty()
  claim if result is some(best) {
    cells.has(best) and every cell in cells { cell.completed <= best.completed }
  }

  cells.max_by(cell => cell.completed)
}

spec fn exact_gain(cell: Cell) -> Int { cell.completed - cell.without_waiting }

spec fn is_clear_gain(cell: Cell) -> Bool {
  cell.completed > cell.without_waiting and cell.completed * 100 >= cell.without_waiting * 102
}

// On one evening, a gain of under 2% comes and goes with the luck of who asks where.
pub fn best_wait(cells: [Cell]) -> Cell? {
  claim if result is some(best) { cells.has(best) and is_clear_gain(best) }
  claim every cell in cells {
    if is_clear_gain(cell) {
      result is some(best) and exact_gain(cell) <= exact_gain(best)
    }
  }

  cells
    .filter(
      cell => cell.gain_from_waiting() > 0 and cell.gain_from_waiting() * 50 >= cell.without_waiting
    )
    .max_by(cell => cell.gain_from_waiting())
}

pub fn worst_wait(cells: [Cell]) -> Cell? {
  claim if result is some(worst) { cells.has(worst) and exact_gain(worst) < 0 }
  claim every cell in cells {
    if exact_gain(cell) < 0 {
      result is some(worst) and exact_gain(worst) <= exact_gain(cell)
    }
  }

  cells.filter(cell => cell.gain_from_waiting() < 0).min_by(cell => cell.gain_from_waiting())
}
