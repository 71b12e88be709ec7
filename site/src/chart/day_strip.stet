// The whole service day in a strip, with a frame round the part that's on the chart.
import ../desk
import ../rules/clock
import ../rules/flags { Flag }
import ./viewport

pub view DayStrip() {
  var is_pressed = false

  fn go_to(event: PointerEvent) {
    viewport.center_on(viewport.day.from + viewport.day.minutes * event.x / event.width)
  }

  <svg
    class="day"
    height="44"
    role="img"
    aria-label="The whole day"
    on.pointerdown={
      @is_pressed = true
      go_to(event)
    }
    on.pointermove={if @is_pressed { go_to(event) }}
    on.pointerup={@is_pressed = false}
    on.pointercancel={@is_pressed = false}
  >
    <rect class="track" width="100%" height="28" rx="6"/>
    for time in viewport.day.ticks(if viewport.is_narrow { 6 } else { 12 }) {
      x = viewport.day.percent(time)
      if 3.0 < x < 97.0 { <text x="{x}%" y="41">{clock.face(time)}</text> }
    }

    for service in desk.plan.services if service.status() != :settled {
      x = viewport.day.percent(service.latest().starts())
      <line
        class="line-{desk.hue(service.latest().line)}"
        class.decided={service.status() != :to_review}
        x1="{x}%"
        x2="{x}%"
        y1="15"
        y2="24"
      />
    }

    for at, time in desk.raised.filter_map(time_of) key at {
      <circle cx="{viewport.day.percent(time)}%" cy="8" r="3.5"/>
    }

    <rect
      class="frame"
      x="{(viewport.shown.from - viewport.day.from) * 100.0 / viewport.day.minutes}%"
      width="{viewport.shown.minutes * 100.0 / viewport.day.minutes}%"
      height="28"
      rx="6"
    />
  </svg>
}

fn time_of(flag: Flag) -> Int? {
  match flag {
    :too_close(clash) => clash.time
    :broken(protection) => {
      connection = try desk.transfers.first_where(it => it.link == protection.link())
      (connection.now else try connection.before).arrives
    }
  }
}
