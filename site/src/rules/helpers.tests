// Short ways to write a railway in a test.
import ./clock { Minute }
import ./network { Interchange, Network }
import ./plan { Plan }
import ./service { Choice }
import ./train { Call, Train }

pub fn at(text: Str) -> Minute { clock.read_time(text) else panic("that isn't a time") }

// Takes calls such as "A 07:00, B 07:05/07:06, (C) 07:09", where the train runs through C. The
// number's first letter is the line's name.
pub fn running(number: Str, calls: Str, is_outbound: Bool = true) -> Train {
  line = number.first_bytes(1)
  Train { id: number, number, line, is_outbound, calls: calls.split(',').list().map(written_call) }
}

fn written_call(text: Str) -> Call {
  (name, some(times)) = text.trim().cut(' ') else panic("a call has a station and a time")
  (arrives, departs) = times.cut('/')
  Call {
    station: name.replace("(", "").replace(")", ""),
    arrives: at(arrives),
    departs: at(departs else arrives),
    stops: not name.starts_with("("),
  }
}

// Changing trains takes four minutes at Hub, and the walk between East and West takes six.
pub const railway = Network {
  lines: [],
  interchanges: [
    Interchange { from: "Hub", to: "Hub", minutes: 4 },
    Interchange { from: "East", to: "West", minutes: 6 },
  ],
}

pub fn plan_of(before: [Train], after: [Train]) -> Plan {
  Plan(railway, 180, before, after.map(train => Train { ..train, id: "new {train.number}" }))
}

pub fn choosing(plan: Plan, id: Str, choice: Choice) -> Plan {
  plan.with_choices(Map.of([id], it => (Text(it), choice)))
}
