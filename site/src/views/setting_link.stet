// A setting's name, which applies that setting when it's pressed.
import ../dispatch/policy { Settings }
import ../state/experiment
import ./words

pub view SettingLink(settings: Settings) {
  <button class="link" on.click={experiment.tune(settings)}>{words.setting(settings)}</button>
}
