// The planner's work, and all that's worked out from it.
import storage
import ./rules/network { Network }
import ./rules/plan { Plan }
import ./rules/sources { Sources }
import ./sample/sample

live saved = storage.slot("work", sample.example())

pub live work = @saved.value

// These are kept apart so that the files are only read again when they change.
live files = @work.sources
pub live loaded = read_plan(@files)

pub live plan = @loaded.with_choices(@work.choices)
pub live trains = @plan.trains()

// Files are checked before they're saved, so they only fail here if something else wrote them.
fn read_plan(files: Sources) -> Plan {
  files.plan() catch _ {
    Plan { network: Network { lines: [], interchanges: [] }, day_starts: 0, services: [] }
  }
}

// Which of the six colors a line is drawn in.
pub fn hue(line: Str) -> Int {
  (@loaded.network.lines.find_where(it => it.name == line) else 0) % 6 + 1
}
