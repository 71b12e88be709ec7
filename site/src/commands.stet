// The keyboard's shortcuts.
import widgets/dialog
import widgets/shortcuts { Command }
import ./chart/drag
import ./desk
import ./rules/service { accepted, restored }
import ./selection

type Action = next | accept | restore | earlier | later | close | undo | redo | help

live commands: List<Command<Action>> = [
  Command { id: :next, label: "Next train to review", keys: "n" },
  Command { id: :accept, label: "Accept the new times", keys: "a" },
  Command { id: :restore, label: "Restore the old times", keys: "r" },
  Command { id: :earlier, label: "A minute earlier", keys: "[" },
  Command { id: :later, label: "A minute later", keys: "]" },
  Command { id: :close, label: "Cancel a drag, or close the train", keys: "escape" },
  Command { id: :undo, label: "Undo", keys: "mod+z" },
  Command { id: :redo, label: "Redo", keys: "mod+shift+z" },
  Command { id: :help, label: "Help", keys: "?" },
]

var listener = shortcuts.Listener()
var is_helping = false

pub fn press(key: KeyEvent) {
  action = @listener.press(key, @commands) else return

  // Any other change would pull the train out from under the pointer.
  if drag.is_holding {
    if action == :close { drag.cancel() }
    return
  }

  match action {
    :next => selection.show_next_to_review()
    :accept => selection.choose(accepted)
    :restore => selection.choose(restored)
    :earlier => selection.nudge(-1)
    :later => selection.nudge(1)
    :close => selection.set(none)
    :undo => desk.undo_step()
    :redo => desk.redo_step()
    :help => show_help()
  }
}

pub fn show_help() { @is_helping = true }

pub view Help() {
  if @is_helping {
    <dialog.Dialog aria-label="Help" on.close={@is_helping = false}>
      <h2>"How it works"</h2>
      <p>
        "Old and new trains are paired by their stops and times, whatever their numbers. On the chart, "
        "time runs across and distance runs down, so each sloping line is a train."
      </p>
      <p>
        "Click a train to accept or restore it, or drag it sideways to nudge it. The new timetable "
        "stands wherever you haven't decided. A time marked ⁺¹ is after midnight, on the same service day."
      </p>
      <p>
        "Trains that repeat at one interval are a series. Select one to act on it alone, on it and "
        "the later ones, or on them all."
      </p>
      <shortcuts.Sheet commands={@commands}/>
      <footer><button on.click={@is_helping = false}>"Done"</button></footer>
    </dialog.Dialog>
  }
}
