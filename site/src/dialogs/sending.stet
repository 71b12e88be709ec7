// The buttons that send one station's notice. That's an export too, so any flags are shown first.
import icons { Icon }
import widgets/dialog
import widgets/toasts
import ../desk
import ../rules/export { Document, Kind }
import ../rules/flags { Flag }
import ../rules/notices/notices { Notice }
import ./exporting { LastLook, has_seen_all }

table Way | label: Str        | icon: icons.Drawing  | kind: Kind {
  text    | "Copy as text"    | icons.clipboard_copy | :text
  poster  | "Download poster" | icons.download       | :posters
}

pub view SendButtons(notice: Notice) {
  var asked: Way? = none

  for way in Way.all {
    <button
      disabled={notice.sections.is_empty()}
      on.click={if desk.raised.is_empty() { send(way, notice.station, []) } else { @asked = way }}
    >
      <Icon name={way.icon}/>{way.label}
    </button>
  }

  if @asked is some(way) {
    <SendDialog way={way} notice={notice} on.close={@asked = none}/>
  }
}

view SendDialog(way: Way, notice: Notice, on.close) {
  var seen = List<Flag>()

  <dialog.Dialog aria-label="Notice for {notice.station}" class="sending" on.close={on.close()}>
    <h2>"Notice for {notice.station}"</h2>
    <LastLook seen={edit @seen}/>
    <footer>
      <button on.click={on.close()}>"Back to the plan"</button>
      <button
        class="primary"
        disabled={notice.sections.is_empty() or not has_seen_all(@seen)}
        on.click={
          send(way, notice.station, @seen)
          on.close()
        }
      >
        <Icon name={way.icon}/>{way.label}
      </button>
    </footer>
  </dialog.Dialog>
}

action send(way: Way, station: Text, seen: List<Flag>) {
  overlap if running

  // Her work is neither saved nor given an Undo step.
  claim never uses Storage
  claim desk.change never called

  work = desk.work
  document =
    export.document(way.kind, desk.plan, work.limits, work.title, seen, only: station) else return
  match way {
    :poster => exporting.save(document)
    :text => if await put_on_clipboard(document) {
      toasts.show("Copied the notice for {station}.", kind: :success)
    } else {
      toasts.show("The notice couldn't be copied.", kind: :error)
    }
  }
}

pub fn put_on_clipboard(document: Document) -> Bool {
  await Copier.write(document.contents) is :copied
}

// The clipboard is behind a port so that a test can have it refuse.
pub port Copier {
  write(text: Str) within forever -> copied | refused
}

pub data BrowserCopier {}

pub BrowserCopier is Copier {
  fn write(self, text: Str) -> Copier.write {
    if await Clipboard.write(text) { :copied } else { :refused }
  }
}
