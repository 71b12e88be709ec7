// What the tables of journeys and last trains have in common.
import ../desk
import ../rules/clock
import ../rules/journeys { Itinerary, Verdict }
import ../selection

// Each leg is a button that shows its train on the chart.
pub view Route(itinerary: Itinerary?) {
  <div class="route">
    match itinerary {
      none => "—"
      some(it) => {
        if it.legs.is_empty() { "On foot" }
        for at, leg in it.legs key at {
          <button
            class="plain leg line-{desk.hue(leg.line)}"
            data-tip="{leg.line} to {leg.to}, arriving {clock.marked(leg.arrives)}"
            on.click={selection.show(leg.train)}
          >
            "{clock.marked(leg.departs)} {leg.from}"
          </button>
        }
      }
    }
  </div>
}

pub view Change(verdict: Verdict, text: Str) {
  <span class={verdict.tone} class.notable={verdict is not :same | :impossible}>{text}</span>
}

pub view StationOptions() {
  for station in desk.loaded.network.stations() { <option value={station}>{station}</option> }
}
