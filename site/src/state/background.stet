// The work that's done in a worker, so that the page stays usable.
import worker
import ../report/heat_map { Cell }
import ../world/city { Meters }
import ../world/evening { Scenario }

// This is a port so that a test can stand in for a worker that can't be started.
pub port Background {
  heat_map_row(scenario: Scenario, radius: Meters) within forever -> done(List<Cell>) | no_worker
  start() within forever -> started | no_worker
}

pub data InWorker {}

pub InWorker is Background {
  fn heat_map_row(self, scenario: Scenario, radius: Meters) -> Background.heat_map_row {
    :done((await worker.run(() => heat_map.row_of(scenario, radius))) else return :no_worker)
  }

  fn start(self) -> Background.start {
    if (await worker.run(() => true)) is none { :no_worker } else { :started }
  }
}
