// The four files that a plan is made from.
import json { Json }
import ./network { Network }
import ./network_file
import ./plan { Plan }
import ./sheet { Mistake }
import ./timetable_file

pub table Source | label: Str      | columns: Str {
  before         | "Old timetable" | "train, line, station, arrives, departs"
  after          | "New timetable" | "train, line, station, arrives, departs"
  lines          | "Lines"         | "line, station, km"
  interchanges   | "Interchanges"  | "from, to, minutes"
}

pub const latest_day_start = 6

pub type StartingHour = Int where 0 <= it <= latest_day_start

// A train that sets off before `starting_hour` belongs to the evening before.
pub data Sources {
  before: Text,
  after: Text,
  lines: Text,
  interchanges: Text,
  starting_hour: StartingHour = 3,
}

pub Sources is Json

pub data Unreadable { source: Source, mistake: Mistake }

pub fn Sources.plan(self) -> Plan fails Unreadable {
  claim if succeeds { result.day_starts == @starting_hour * 60 }

  day_starts = @starting_hour * 60
  lines = network_file.read_lines(@lines) catch mistake {
    fail Unreadable { source: :lines, mistake }
  }

  var network = Network { lines, interchanges: [] }
  network.interchanges = network_file.read_interchanges(
    @interchanges,
    network.stations(),
  ) catch mistake {
    fail Unreadable { source: :interchanges, mistake }
  }

  before = timetable_file.read(@before, "old", network, day_starts) catch mistake {
    fail Unreadable { source: :before, mistake }
  }

  after = timetable_file.read(@after, "new", network, day_starts) catch mistake {
    fail Unreadable { source: :after, mistake }
  }

  Plan(network, day_starts, before, after)
}
