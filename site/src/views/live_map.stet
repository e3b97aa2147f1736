// One policy's fleet and passengers, moving through the streets.
import extra/zoomable { Zoom, Zoomable }
import ../dispatch/run { Run }
import ../report/scene { Scene }
import ../state/experiment
import ../state/playback
import ../world/streets { height, width }
import ./shapes
import ./street_map { StreetMap }

// The two maps share this, so that they always show the same streets.
var zoom = Zoom.new()

pub view LiveMap(run: Frozen<Run>, title: Str) {
  live scene = Scene.at(experiment.city, run, playback.clock)
  live rain = run.evening.storm.strength(playback.now) * run.evening.storm.slowdown_percent

  <div class="map">
    <Zoomable label="Map: {title}" zoom={edit @zoom} most={4.0}>
      <div class="layers">
        <StreetMap/>
        <svg class="traffic" viewBox="0 0 {width} {height}" aria-hidden="true">
          <path class="tethers" d={shapes.tethers(@scene.driving_empty)}/>
          <path
            class="fetched"
            d={shapes.dots(@scene.driving_empty.filter_map(rider => rider.passenger))}
          />
          <path class="free" d={shapes.dots(@scene.free)}/>
          <path class="carrying" d={shapes.arrowheads(@scene.carrying)}/>
          <path class="driving-empty" d={shapes.arrowheads(@scene.driving_empty)}/>
          <path class="waiting" d={shapes.dots(@scene.waiting)}/>
          for mark in @scene.cancellations {
            <path class="canceled" d={shapes.cross(mark.at)} opacity={mark.freshness.to_fixed(2)}/>
          }
        </svg>
      </div>
    </Zoomable>
    if @rain > 0 {
      <div
        class="rain"
        class.still={not playback.is_playing}
        style.opacity={F64(@rain) / 3500.0}
      ></div>
    }
  </div>
}
