// Runs a study of many evenings, and shows what it has found so far.
import browser
import icons { Icon }
import ../report/baseline { Baseline }
import ../report/measures { Measure }
import ../report/study { Length, Study, lengths }
import ../report/study_file
import ../state/experiment
import ../state/studying
import ./day_by_day { DayByDay }
import ./recommendation { Recommendation }
import ./stray_presses/steady_buttons { SteadyButtons }
import ./study_grid { StudyGrid }
import ./words

var length: Length = 10
var measure = Measure.trips
var baseline = Baseline.no_wait

fn download() {
  study = studying.study else return
  first = study.evenings.first() else return
  name = "{study.storm.name}-{study.fleet_size}-riders-from-day-{first.scenario.day}.csv"
  Files.download(File([study_file.text(study.evenings)], name))
}

fn progress(study: Study) -> Text {
  finished = "{study.evenings.size} of {study.days.size} evenings finished"
  days = words.days(study.evenings.map(results => results.scenario.day))
  stage = if study.is_finished() {
    ""
  } else if studying.is_running {
    " Running…"
  } else {
    " Stopped."
  }

  if study.evenings.is_empty() { "{finished}.{stage}" } else { "{finished}: {days}.{stage}" }
}

pub view ManyEvenings() {
  live evenings = studying.study?.evenings else []
  live left_out = studying.study?.left_out else []

  <div class="many-evenings">
    <div class="toolbar">
      "Evenings"
      <div class="segmented" role="group" aria-label="How many evenings">
        for choice in lengths {
          <button
            aria-label="{choice} evenings"
            aria-pressed={choice == @length}
            on.click={@length = choice}
          >
            "{choice}"
          </button>
        }
      </div>
      <SteadyButtons class="actions">
        <button class="primary" on.click={studying.run(@length)}>"Run"</button>
        // A button that's only marked as disabled keeps the keyboard's focus.
        <button aria-disabled={not studying.can_add} on.click={studying.add(@length)}>"Add"</button>
        <button aria-disabled={not studying.is_running} on.click={studying.stop()}>"Stop"</button>
        <button aria-disabled={@evenings.is_empty()} on.click={download()}>
          <Icon name={icons.download}/>"Download"
        </button>
      </SteadyButtons>
    </div>
    <div>
      <p class="progress" role="status">
        if studying.study is some(study) {
          <b>"{study.storm.label}, {study.fleet_size} riders."</b>
          " {progress(study)}"
        } else {
          "One evening can't choose a setting. Run tries nearest rider and every setting on"
          " {@length} evenings from day {experiment.scenario.day}, with the chosen weather and"
          " fleet."
        }
      </p>
      <p class="left-out" role="status">
        if not @left_out.is_empty() {
          "Add left out {words.days(@left_out)}, which the study already had. Each day counts once."
        }
      </p>
    </div>
    if studying.study is not none {
      <div class="results">
        if not @evenings.is_empty() {
          <StudyGrid evenings={@evenings} measure={edit @measure} baseline={edit @baseline}/>
        }
        <Recommendation evenings={@evenings}/>
      </div>
    }
    if not @evenings.is_empty() {
      <DayByDay evenings={@evenings} measure={@measure} baseline={@baseline}/>
    }
  </div>
}
