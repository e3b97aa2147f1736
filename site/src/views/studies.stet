// The closer looks that are under the maps, one at a time.
import widgets/tabs
import ../state/playback
import ./passenger_log { PassengerLog }
import ./pool_inspector { PoolInspector }
import ./settings_map { SettingsMap }

table Study  | label: Str {
  settings   | "When does waiting help?"
  pool       | "Inside a pool"
  passengers | "Every passenger"
}

pub view Studies() {
  var shown = Study.settings

  fn show(study: Study) {
    @shown = study

    // While the hour plays, pools go by too fast to read.
    if study == :pool { playback.pause() }
  }

  <section class="panel studies" aria-label="A closer look">
    <tabs.Tabs
      id="studies"
      aria-label="A closer look"
      items={Study.all}
      selected={@shown}
      on.select={show(value)}
    >
      view label(study) { {study.label} }
    </tabs.Tabs>
    <tabs.Panel id="studies">
      match @shown {
        :settings => <SettingsMap/>
        :pool => <PoolInspector/>
        :passengers => <PassengerLog/>
      }
    </tabs.Panel>
  </section>
}
