// The work that's done in a worker, so that the page stays usable.
import worker
import ../report/sweep { Trial }
import ../world/city { Meters }
import ../world/evening { Scenario }

// This is a port so that a test can stand in for a worker that can't be started.
pub port Background {
  try_radius(scenario: Scenario, radius: Meters) within forever -> done(List<Trial>) | no_worker
  start() within forever -> started | no_worker
}

pub data InWorker {}

pub InWorker is Background {
  fn try_radius(self, scenario: Scenario, radius: Meters) -> Background.try_radius {
    :done((await worker.run(() => sweep.try_radius(scenario, radius))) else return :no_worker)
  }

  fn start(self) -> Background.start {
    if (await worker.run(() => true)) is none { :no_worker } else { :started }
  }
}
