// The console's clock. The whole hour is simulated up front, so it can be moved anywhere.
import ../report/scene { whole_second }
import ../world/weather { Second, hour }

pub table Pace | times: Int {
  slow         | 10
  usual        | 60
  fast         | 180
}

// The page opens shortly before the rain, when the fleet has settled into its work.
pub var clock = 480.0
pub var is_playing = not Window.matches_media("(prefers-reduced-motion: reduce)")
pub var pace = Pace.usual

pub live now: Second = whole_second(@clock)
pub live is_over = @now == hour

pub fn toggle() {
  if @is_over and not @is_playing { @clock = 0.0 }
  @is_playing = not @is_playing
}

pub fn pause() { @is_playing = false }

pub fn set_pace(chosen: Pace) { @pace = chosen }

pub fn go_to(second: Int) { @clock = F64(second.clamp(0, hour)) }

pub fn stop_at(second: Int) {
  pause()
  go_to(second)
}

pub fn replay_slowly_from(second: Int) {
  go_to(second)
  (@pace, @is_playing) = (:slow, true)
}

task play {
  run while @is_playing

  var last_frame = await Window.next_frame()
  while not @is_over {
    frame = await Window.next_frame()

    // A hidden tab gets no frames, so a long gap counts as a short one.
    seconds = min(frame - last_frame, 250.0) / 1000.0
    @clock = min(@clock + seconds * F64(@pace.times), F64(hour))
    last_frame = frame
  }

  @is_playing = false
}
