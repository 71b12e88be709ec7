// One station's notice, as passengers will see it.
import icons { Icon }
import ../desk
import ../dialogs/sending { SendButtons }
import ../rules/notices/notices
import ../rules/notices/topic { Topic }
import ./route { StationOptions }

var chosen = ""

live station = desk.loaded.network.station_or_hub(@chosen)

pub view Poster() {
  live notice = notices.for_station(desk.plan, desk.transfers, @station)

  <div class="row">
    <label class="beside">
      "Notice for"
      <select value={@station} on.change={@chosen = value}><StationOptions/></select>
    </label>
    <SendButtons notice={@notice}/>
  </div>
  <article class="poster light">
    <header>
      <p>"Timetable change"</p>
      <h2>{@notice.station}</h2>
      <p>{desk.work.title}</p>
      if not desk.raised.is_empty() { <span class="draft">"Draft"</span> }
    </header>
    <div class="topics">
      if @notice.sections.is_empty() { <p>"No departures change at this station."</p> }
      for section in @notice.sections {
        <section class="topic-{section.topic.name}">
          <h3><Icon name={icon_for(section.topic)}/>{section.topic.heading}</h3>
          <ul>
            for at, entry in section.entries key at { <li>{entry.text()}</li> }
          </ul>
        </section>
      }
    </div>
    if @notice.needs_footnote() { <footer>{notices.footnote}</footer> }
  </article>
}

table icon_for(topic: Topic) -> icons.Drawing {
  :earlier     => icons.alarm_clock
  :last_trains => icons.moon
  :withdrawn   => icons.circle_x
  :connections => icons.unlink
  :later       => icons.clock
  :altered     => icons.signpost
  :added       => icons.circle_plus
}
