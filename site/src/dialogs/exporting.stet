// The last look at the flags, and the buttons that download the plan.
import browser
import icons { Icon }
import widgets/dialog
import ../desk
import ../rules/export { Document, Kind }
import ../rules/flags { Flag }
import ../rules/wording

pub view ExportDialog(on.close) {
  var seen = List<Flag>()

  <dialog.Dialog aria-label="Export" class="exporting" on.close={on.close()}>
    <h2>"Export"</h2>
    <LastLook seen={edit @seen}/>
    if desk.to_review > 0 {
      <p class="muted">
        "Not yet reviewed: {desk.to_review.with_noun("changed train", "changed trains")}. "
        "The new timetable stands for those."
      </p>
    }

    <div class="files">
      for kind in Kind.all {
        <button
          aria-label={kind.label}
          disabled={not has_seen_all(@seen)}
          on.click={download(kind, @seen)}
        >
          <Icon name={icons.download}/>
          <span>{kind.label}<small>{kind.about}</small></span>
        </button>
      }
    </div>
    <footer><button on.click={on.close()}>"Back to the plan"</button></footer>
  </dialog.Dialog>
}

// The flags themselves are kept, so that the box clears if another tab raises a new one.
pub view LastLook(edit seen: List<Flag>) {
  if desk.raised.is_empty() {
    <p class="alert success">{wording.all_clear(desk.work.limits)}</p>
  } else {
    <Flags/>
    <label>
      <input
        type="checkbox"
        checked={has_seen_all(@seen)}
        on.change={@seen = if checked { desk.raised } else { [] }}
      />
      "I've seen the flags. Export this as a draft"
    </label>
  }
}

pub fn has_seen_all(seen: [Flag]) -> Bool { desk.raised.all(flag => seen.has(flag)) }

view Flags() {
  <div class="flagged">
    <h3>"This plan has {desk.raised.size.with_noun("flag", "flags")}"</h3>
    <ul tabindex="0" aria-label="Flags before export">
      for at, flag in desk.raised key at {
        <li>
          <b>"{wording.headline(flag)}. "</b>
          {wording.explanation(flag, desk.plan, desk.work.limits.spacing)}
        </li>
      }
    </ul>
  </div>
}

fn download(kind: Kind, seen: [Flag]) {
  save(export.document(kind, desk.plan, desk.work.limits, desk.work.title, seen) else return)
}

pub fn save(document: Document) { Files.download(File([document.contents], document.name)) }
