// The time and distance chart.
import icons
import ../desk
import ../parts { IconButton }
import ../rules/clock
import ./day_strip { DayStrip }
import ./plot { Plot }
import ./span
import ./viewport

// How many characters the column of names has room for.
live name_length = longest_name().clamp(12, if viewport.is_narrow { 12 } else { 26 })

fn longest_name() -> Int {
  desk.loaded.network.stations().map(name => name.char_count()).max() else 0
}

fn shortened(name: Str) -> Text {
  if name.char_count() <= @name_length { name } else { "{name.first_chars(@name_length - 1)}…" }
}

pub view Chart() {
  <section class="chart" aria-label="Time and distance chart">
    <Toolbar/>
    <div
      class="drawing"
      style.grid-template-columns="{@name_length * 13 / 2 + 30}px minmax(0, 1fr)"
    >
      <Stations/>
      <Plot/>
      <span class="whole-day">"Whole day"</span>
      <DayStrip/>
    </div>
  </section>
}

view Toolbar() {
  live from = clock.marked(span.whole_minutes(viewport.shown.from))
  live to = clock.marked(span.whole_minutes(viewport.shown.to()))

  <div class="toolbar">
    <h2 class="hours">"{@from} to {@to}"</h2>
    <ul class="legend">
      <li><i class="key changed"></i>"Changed"</li>
      <li><i class="key"></i>"Unchanged"</li>
      <li><i class="key former"></i>"Not running"</li>
      <li><i class="key holds"></i>"Transfer holds"</li>
      <li><i class="key breaks"></i>"Breaks"</li>
      <li><i class="dot">"!"</i>"Flag"</li>
    </ul>
    <div class="moves">
      <IconButton label="Earlier" icon={icons.chevron_left} on.click={viewport.pan(-0.5)}/>
      <IconButton label="Later" icon={icons.chevron_right} on.click={viewport.pan(0.5)}/>
      <IconButton label="Zoom out" icon={icons.zoom_out} on.click={viewport.zoom(0.5)}/>
      <IconButton label="Zoom in" icon={icons.zoom_in} on.click={viewport.zoom(2.0)}/>
    </div>
  </div>
}

view Stations() {
  <svg class="stations" height={viewport.layout.height} aria-hidden="true">
    for band in viewport.layout.bands {
      <g class="line-{desk.hue(band.line)}">
        <text class="line-name" x="100%" dx="-4" y={band.top - 13}>{shortened(band.line)}</text>
        <svg x="100%" overflow="visible">
          <line class="route" x1="-10" x2="-10" y1={band.top} y2={band.bottom}/>
          for level in band.levels {
            <g class.interchange={level.is_interchange}>
              <circle cx="-10" cy={level.y} r={if level.is_interchange { 4.5 } else { 3.0 }}/>
              if level.is_named {
                <text x="-20" y={level.y + 4}>{shortened(level.station)}</text>
              }
            </g>
          }
        </svg>
      </g>
    }
  </svg>
}
