// The study of many evenings, which goes on in the background whichever tab is showing.
import worker
import ../report/study { Length, Study }
import ./background { Background }
import ./experiment

pub var study: Study? = none

pub live is_running = run.running

pub action run(length: Length) {
  restart if running

  var so_far = Study(experiment.scenario, length)
  @study = so_far
  has_worker = await Background.start() is :started
  while not so_far.is_finished() {
    if has_worker and await worker.run(() => so_far.advanced()) is some(further) {
      so_far = further
    } else {
      // If no worker can do it, the page does the work itself, and answers clicks between steps.
      await sleep(10ms)
      so_far = so_far.advanced()
    }

    @study = so_far
  }
}

pub fn stop() { run.stop() }

task forget_other_conditions {
  restart on experiment.scenario.storm, experiment.scenario.fleet_size

  stop()
  @study = none
}

// A study never outlasts the weather and the fleet that it's of.
tested claim if @study is some(shown) {
  shown.storm == experiment.scenario.storm
    and shown.fleet_size == experiment.scenario.fleet_size
}
