// The study of many evenings, which goes on in the background whichever tab is showing.
import ../report/study { Length, Study }
import ./background { Availability }
import ./experiment

pub var study: Study? = none

pub live is_running = finish.running
pub live can_add = @study is not none and not @is_running

pub fn run(length: Length) { finish(Study(experiment.scenario, length)) }

pub fn add(length: Length) {
  if @can_add and @study is some(earlier) {
    finish(earlier.extended(experiment.scenario.day, length))
  }
}

action finish(begun: Study) {
  restart if running

  var so_far = copy begun, availability = Availability.untried
  @study = so_far
  while not so_far.is_finished() {
    so_far = await background.advance(so_far, edit availability)
    @study = so_far
  }
}

pub fn stop() { finish.stop() }

task forget_other_conditions {
  restart on experiment.scenario.storm, experiment.scenario.fleet_size

  stop()
  @study = none
}

// A study never outlasts the weather and the fleet that it's of.
tested claim if @study is some(shown) {
  shown.storm == experiment.scenario.storm and shown.fleet_size == experiment.scenario.fleet_size
}
