// The clock and its controls, over a strip that shows when it rains.
import icons { Icon }
import ../state/experiment
import ../state/playback { Pace }
import ../world/weather { Storm, hour, rain_ends, rain_starts }
import ./landmarks { play_button }
import ./stray_presses/range_input { RangeInput }
import ./words

fn rain_outline(storm: Storm) -> Text {
  var outline = "M0 40"
  for second in 0..=hour by 30 {
    outline.add("L{second} {40 - storm.strength(second) * storm.slowdown_percent / 100}")
  }

  outline
}

fn sky(storm: Storm, now: Int) -> Str {
  if storm == :dry { return "Dry all evening" }
  if now <= rain_starts { return "Rain on the way" }
  if now < rain_ends { storm.label } else { "Rain has passed" }
}

pub view Timeline() {
  live storm = experiment.scenario.storm

  <section class="timeline" aria-label="Playback">
    <button id={play_button} class="primary play" on.click={playback.toggle()}>
      if playback.is_playing {
        <Icon name={icons.pause}/>"Pause"
      } else if playback.is_over {
        <Icon name={icons.rotate_ccw}/>"Replay"
      } else {
        <Icon name={icons.play}/>"Play"
      }
    </button>
    <p class="clock">
      <b>{words.clock(playback.now)}</b><small>{sky(@storm, playback.now)}</small>
    </p>
    <div class="strip">
      <svg viewBox="0 0 {hour} 40" preserveAspectRatio="none" aria-hidden="true">
        <path class="rainfall" d={rain_outline(@storm)}/>
        <rect class="elapsed" width={playback.now} height="40"/>
      </svg>
      <div class="ticks" aria-hidden="true">
        for second in 0..hour by 600 { <span>{words.short_clock(second)}</span> }
      </div>
      <RangeInput
        class="time"
        aria-label="Time"
        aria-valuetext={words.clock(playback.now)}
        max={hour}
        position={playback.now}
        on.choose={playback.go_to(value)}
      />
    </div>
    <div class="segmented" role="group" aria-label="Speed">
      for pace in Pace.all {
        <button aria-pressed={pace == playback.pace} on.click={playback.set_pace(pace)}>
          "{pace.times}×"
        </button>
      }
    </div>
  </section>
}
