// The setting that a study recommends, within the wait that the analyst will accept.
import fields
import extra/data_table { column }
import ../dispatch/policy { Policy, Settings }
import ../report/advice { Advice, Limit }
import ../report/measures { Measure }
import ../report/standing { fewest_to_judge, total }
import ../report/study { Results }
import ./setting_link { SettingLink }
import ./words

// This is kept as it was typed, and outlasts both the tab and the study.
var typed_limit = ""

pub view Recommendation(evenings: List<Results>) {
  live limit = Limit.read(@typed_limit)

  <div class="recommendation">
    <label>
      "Longest passenger's wait, in seconds"
      <input
        inputmode="numeric"
        placeholder="No limit"
        aria-invalid={@limit is none}
        aria-describedby="limit-mistake"
        value={edit @typed_limit}
      />
    </label>
    <p id="limit-mistake" class="mistake" role="status">
      if @limit is none {
        "Type whole seconds, such as 90, or leave it empty for no limit."
      }
    </p>
    if evenings.size < fewest_to_judge {
      <p class="why-not">
        "There are no marks and no recommendation until {fewest_to_judge} evenings have finished,"
        " since a lead on fewer can be luck."
      </p>
    } else if @limit is some(longest) {
      if Advice.of(evenings, longest) is :recommended(best, about_as_good) {
        <Best evenings={evenings} best={best}/>
        <AboutAsGood others={about_as_good}/>
      } else {
        <p class="why-not" role="status">"No setting has a mean wait within that limit."</p>
      }
    }
  </div>
}

data Means { measure: Text, best: Text, nearest: Text }
Means is fields.Fields

view Best(evenings: List<Results>, best: Settings) {
  live rows = Measure.all.map(measure => Means {
    measure: measure.label,
    best: mean(:pooled(best), measure),
    nearest: mean(:nearest_rider, measure),
  })

  live columns = [
    column("measure", "Mean", sortable: false),
    column("best", "This setting", sortable: false, numeric: true),
    column("nearest", "Nearest rider", sortable: false, numeric: true),
  ]
  live table = data_table.table(@rows, row => row.measure, @columns)

  fn mean(policy: Policy, measure: Measure) -> Text {
    "{words.mean(total(evenings, policy, measure), evenings.size)}{measure.unit}"
  }

  <div class="best">
    <h3 aria-live="polite">"Recommended: "<SettingLink settings={best}/></h3>
    <p>"It has the most mean trips of the settings within your limit."</p>
    <data_table.Table table={@table} label="The recommended setting's means" cards={false}/>
  </div>
}

view AboutAsGood(others: List<Settings>) {
  <div class="about-as-good">
    <h3>"About as good"</h3>
    if others.is_empty() {
      <p>"None. No other setting within your limit keeps up with it on trips."</p>
    } else {
      <p>"These are within your limit too, and it isn't steadily better than them on trips."</p>
      <ol>
        for settings in others key settings { <li><SettingLink settings={settings}/></li> }
      </ol>
    }
  </div>
}
