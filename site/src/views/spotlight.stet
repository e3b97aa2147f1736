// The passenger who's being followed, as marks on a map and a line on how it's going for them.
import icons { Icon }
import ../dispatch/run { Run }
import ../report/journey { Journey }
import ../report/stage
import ../state/experiment
import ../state/playback
import ../world/streets { height, width }
import ./shapes
import ./words { clock, distance, minutes }

pub view Spotlight(run: Frozen<Run>, request: Size) {
  live journey = Journey.at(experiment.city, run, request, playback.clock)

  <svg
    class="spotlight stage-{@journey.stage.name}"
    viewBox="0 0 {width} {height}"
    aria-hidden="true"
  >
    <path class="route" d={shapes.line(@journey.route)}/>
    <circle class="origin" cx={@journey.origin.x} cy={@journey.origin.y} r="105"/>
    <path class="flag" d="M{@journey.destination.x} {@journey.destination.y}v-260l170 60l-170 60"/>
    if @journey.route.first() is some(rider) {
      <circle class="rider" cx={rider.x} cy={rider.y} r="62"/>
    }
  </svg>
}

// The strip under a map. It's always there, so that a click never moves a map from under the
// pointer.
pub view Caption(run: Frozen<Run>) {
  if experiment.followed is some(request) {
    <Story run={run} request={request}/>
  } else {
    <p class="hint">"Click a passenger to follow them on both maps."</p>
  }
}

view Story(run: Frozen<Run>, request: Size) {
  <div class="story stage-{stage.of_passenger(run, request, playback.now).name}">
    <p><b>"Passenger #{request + 1}"</b>" {story(run, request, playback.now)}"</p>
    <button
      class="icon ghost small"
      aria-label="Stop following, under {words.policy(run.policy)}"
      on.click={experiment.follow(none)}
    >
      <Icon name={icons.x}/>
    </button>
  </div>
}

fn story(run: Run, request: Size, now: Int) -> Text {
  asked = run.evening.requests[request]
  current = stage.of_passenger(run, request, now)
  if current == :yet_to_ask { return "will ask for a ride at {clock(asked.at)}." }
  if current == :waiting { return "has waited {minutes(now - asked.at)} for a match." }
  made = run.ledger.match_for(request)
    else return "gave up after {minutes(asked.match_by - asked.at)} with no rider."

  rider = "rider {made.rider + 1}, sent from {distance(made.pickup_meters)} away"
  waited = minutes(made.approach.arrives - asked.at)
  match current {
    :rider_coming => "has waited {minutes(now - asked.at)} for {rider}."
    :canceled => "canceled after waiting {minutes(asked.pickup_by - asked.at)} for {rider}."
    :riding => "is on the way, after waiting {waited} for {rider}."
    else => "arrived at {clock(made.ends_at())}, after waiting {waited} for {rider}."
  }
}
