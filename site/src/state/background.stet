// All the work that's done in a worker, so that the page stays usable. If no worker can do a job,
// the page does it itself.
import worker
import ../report/heat_map { Cell }
import ../report/study { Study }
import ../world/city { Meters }
import ../world/evening { Scenario }

// This lets a test take the worker away. The jobs can't go through the port themselves: a page
// test's provider only gets types whose fields anyone may write, and the proofs about a Study rest
// on nobody being able to.
pub port Background {
  allows_worker() -> Bool
}

pub data WithWorker {}

pub WithWorker is Background {
  fn allows_worker(self) -> Bool { true }
}

// This is none if there's no worker to do the job.
fn in_worker<R: Owned + Copy>(job: pure fn() -> R uses nothing) -> R? {
  if Background.allows_worker() { await worker.run(job) } else { none }
}

pub fn heat_map_row(scenario: Scenario, radius: Meters) -> List<Cell> {
  (await in_worker(() => heat_map.row_of(scenario, radius))) else heat_map.row_of(scenario, radius)
}

// What a study's steps have found out. A worker that has worked may come back, so it's asked for
// every step. A missing one isn't asked again, since each try would fetch its script in vain.
pub type Availability = untried | has_worked | missing

// The study a step further on.
pub fn advance(take study: Study, edit availability: Availability) -> Study {
  if availability != :missing and await in_worker(() => study.advanced()) is some(further) {
    availability = :has_worked
    return further
  }

  if availability == :untried { availability = :missing }

  // The pause lets the page answer clicks between steps.
  await sleep(10ms)
  study.advanced()
}
