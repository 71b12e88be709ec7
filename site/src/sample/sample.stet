// The example that the page opens with: three lines, two interchanges, and a new timetable that
// has a few things wrong with it.
import ../rules/clock
import ../rules/flags { Limits }
import ../rules/journeys { Journey }
import ../rules/protection { Protection }
import ../rules/sources { Sources }
import ../rules/transfer { Link }
import ../rules/work { Work }
import ./patterns

pub const title = "Example railway, Monday to Friday from 14 June"

const lines = """
  line,station,km
  Valley line,Highmoor,0
  Valley line,Bracken Hill,5.5
  Valley line,Millbrook,10.8
  Valley line,Orchard Lane,15.2
  Valley line,Kingsport,19.6
  Coast line,Saltby,0
  Coast line,Marram,5.1
  Coast line,Kingsport,11.4
  Coast line,Eastgate,14.6
  Coast line,Harbour Road,19
  Coast line,Westhaven,26.2
  Forest line,Ferry Quay,0
  Forest line,Oakley,4.8
  Forest line,Deerleap,10.5
  Forest line,Thornwood,16.9
  """

const interchanges = """
  from,to,minutes
  Kingsport,Kingsport,4
  Harbour Road,Ferry Quay,6
  """

pub fn example() -> Work {
  Work {
    title,
    sources: Sources {
      lines,
      interchanges,
      before: patterns.old_timetable(),
      after: patterns.new_timetable(),
    },
    limits: Limits {
      protected: [
        protected("1V05", "Kingsport", "1C05", "Kingsport", "Westhaven"),
        protected("1C24", "Harbour Road", "1F24", "Ferry Quay", "Thornwood"),
        protected("1C37", "Harbour Road", "1F37", "Ferry Quay", "Thornwood"),
        protected("2C40", "Kingsport", "2V38", "Kingsport", "Highmoor"),
      ],
    },
    journeys: [
      journey("Highmoor", "Westhaven", "07:15"),
      journey("Westhaven", "Kingsport", "07:20"),
      journey("Saltby", "Thornwood", "07:30"),
      journey("Thornwood", "Millbrook", "12:00"),
      journey("Westhaven", "Bracken Hill", "17:00"),
      journey("Saltby", "Deerleap", "17:00"),
      journey("Eastgate", "Highmoor", "00:05"),
    ],
  }
}

fn protected(feeder: Str, alight: Str, onward: Str, board: Str, to: Str) -> Protection {
  Protection(Link { feeder: "old {feeder}", alight, onward: "old {onward}", board }, to)
}

fn journey(from: Str, to: Str, time: Str) -> Journey {
  Journey { from, to, time: clock.read_time(time) else panic("the example's times are valid") }
}
