// Short ways to write a railway in a test.
import ./clock { Minute }
import ./train { Call, Train }

pub fn at(text: Str) -> Minute { clock.read_time(text) else panic("that isn't a time") }

// Takes calls such as "A 07:00, B 07:05/07:06, (C) 07:09", where the train runs through C. The
// number's first letter is the line's name.
pub fn running(number: Str, calls: Str, is_outbound: Bool = true) -> Train {
  line = number.first_bytes(1)
  Train { id: number, number, line, is_outbound, calls: calls.split(',').list().map(written_call) }
}

fn written_call(text: Str) -> Call {
  (name, some(times)) = text.trim().cut(' ') else panic("a call has a station and a time")
  (arrives, departs) = times.cut('/')
  Call {
    station: name.replace("(", "").replace(")", ""),
    arrives: at(arrives),
    departs: at(departs else arrives),
    stops: not name.starts_with("("),
  }
}
