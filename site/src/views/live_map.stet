// One policy's fleet and passengers, moving through the streets.
import extra/gestures { Taps }
import extra/zoomable { Zoom, Zoomable }
import ../dispatch/run { Run }
import ../report/journey
import ../report/scene { Scene }
import ../state/experiment
import ../state/playback
import ../world/streets { Point, height, width }
import ./shapes
import ./spotlight { Caption, Spotlight }
import ./stray_presses/second_press { one_control }
import ./street_map { StreetMap }

// The two maps share this, so that they always show the same streets.
var zoom = Zoom.new()

pub view LiveMap(run: Frozen<Run>, title: Str) {
  var taps = Taps.new()
  var followed_before_click: Size? = none

  live scene = Scene.at(experiment.city, run, playback.clock)
  live rain = run.evening.storm.strength(playback.now) * run.evening.storm.slowdown_percent

  fn follow_whoever_is_at(click: PointerEvent) {
    // A double click or tap is for zooming, so its second half takes back the first.
    if @taps.is_double(click) { return experiment.follow(@followed_before_click) }
    @followed_before_click = experiment.followed
    point = Point { x: click.x * width / click.width, y: click.y * height / click.height }
    experiment.follow(journey.pick(experiment.city, run, playback.clock, point))
  }

  <div class="map {one_control}">
    <Zoomable label="Map: {title}" zoom={edit @zoom} most={4.0}>
      // With a keyboard, a passenger can be followed from the list of them.
      <div class="layers" role="presentation" on.click={follow_whoever_is_at(event)}>
        <StreetMap/>
        <svg class="traffic" viewBox="0 0 {width} {height}" aria-hidden="true">
          <path class="tethers" d={shapes.tethers(@scene.driving_empty)}/>
          <path
            class="fetched"
            d={shapes.dots(@scene.driving_empty.filter_map(rider => rider.passenger))}
          />
          <path class="free" d={shapes.dots(@scene.free)}/>
          <path class="carrying" d={shapes.arrowheads(@scene.carrying)}/>
          <path class="driving-empty" d={shapes.arrowheads(@scene.driving_empty)}/>
          <path class="waiting" d={shapes.dots(@scene.waiting.map(waiting => waiting.at))}/>
          for mark in @scene.cancellations {
            <path class="canceled" d={shapes.cross(mark.at)} opacity={mark.freshness.to_fixed(2)}/>
          }
        </svg>
        if experiment.followed is some(request) { <Spotlight run={run} request={request}/> }
      </div>
    </Zoomable>
    if @rain > 0 {
      <div
        class="rain"
        class.still={not playback.is_playing}
        style.opacity={F64(@rain) / 3500.0}
      ></div>
    }
  </div>
  <Caption run={run}/>
}

pub view Legend() {
  <ul class="legend" aria-label="Key to the maps">
    <li>
      <Key><path class="carrying" d="M62 0L-43 36L-18 0L-43-36z"/></Key>"Carrying a passenger"
    </li>
    <li><Key><path class="driving-empty" d="M62 0L-43 36L-18 0L-43-36z"/></Key>"Driving empty"</li>
    <li>
      <Key><path class="fetched" d="M40 0h0"/><path class="tethers" d="M-70 0H40"/></Key>"Pickup"
    </li>
    <li><Key><path class="free" d="M0 0h0"/></Key>"Free rider"</li>
    <li><Key><path class="waiting" d="M0 0h0"/></Key>"Waiting for a match"</li>
    <li><Key><path class="canceled" d="M-34-34l68 68m0-68l-68 68"/></Key>"Canceled"</li>
  </ul>
}

view Key(children: view()) {
  <svg viewBox="-70 -70 140 140" aria-hidden="true">children()</svg>
}
