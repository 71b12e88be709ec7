// The buttons that send one station's notice. That's an export too, so any flags are shown first.
import icons { Icon }
import widgets/dialog
import ../desk
import ../rules/export
import ../rules/flags { Flag }
import ../rules/notices { Notice }
import ./exporting { LastLook, has_seen_all }

table Way | label: Str        | icon: icons.Drawing {
  poster  | "Download poster" | icons.download
}

pub view SendButtons(notice: Notice) {
  var asked: Way? = none

  for way in Way.all {
    <button
      disabled={notice.sections.is_empty()}
      on.click={if desk.raised.is_empty() { send(way, notice.station, []) } else { @asked = way }}
    >
      <Icon name={way.icon}/>{way.label}
    </button>
  }

  if @asked is some(way) { <SendDialog way={way} notice={notice} on.close={@asked = none}/> }
}

view SendDialog(way: Way, notice: Notice, on.close) {
  var seen = List<Flag>()

  <dialog.Dialog aria-label="Notice for {notice.station}" class="sending" on.close={on.close()}>
    <h2>"Notice for {notice.station}"</h2>
    <LastLook seen={edit @seen}/>
    <footer>
      <button on.click={on.close()}>"Back to the plan"</button>
      <button
        class="primary"
        disabled={notice.sections.is_empty() or not has_seen_all(@seen)}
        on.click={
          send(way, notice.station, @seen)
          on.close()
        }
      >
        <Icon name={way.icon}/>{way.label}
      </button>
    </footer>
  </dialog.Dialog>
}

fn send(way: Way, station: Str, seen: [Flag]) {
  document = export.document(:posters, desk.plan, desk.work.limits, desk.work.title, seen, only: station) else return
  match way {
    :poster => exporting.save(document)
  }
}
