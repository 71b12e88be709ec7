// What a station's notice says of connections that no longer work.
import ../connections { Connection }
import ../fallback { Alternative, Fallback }
import ../phrase { Phrase, ending_at, words }
import ../plan { Plan }
import ../train { Train }
import ../transfer { Link }
import ../wording
import ./departure { Departure, are_namesakes }
import ./topic { Item }

// These are posted where passengers board the first train, while they can still take an earlier
// one, and at the interchange itself.
pub fn items(plan: Plan, transfers: [Connection], station: Str) -> List<Item> {
  trains = plan.trains()
  transfers.filter_map(connection => {
    instead = try what_to_do(connection.fallback)
    if not (try connection.before).holds() { return none }
    link = connection.link
    feeder = try trains.first_where(train => train.id == link.feeder)
    first = if station == link.alight {
      wording.arrival(plan, link)
    } else {
      try boarded(feeder, station, link.alight)
    }

    if can_take_namesake(link, plan, trains) { return none }
    sentence = words("The ")
      + first
      + words(" doesn't connect with the ")
      + wording.departure(plan, link)
      + words(" at {link.board}. ")
      + instead
      + words(".")
    Item { topic: :connections, sentence }
  })
}

// Whether the feeder's passengers are on a namesake of the missed train, or can catch one.
fn can_take_namesake(link: Link, plan: Plan, trains: [Train]) -> Bool {
  missed = plan.billed_train(link.onward, link.board) else return false
  trains.any(it => {
    are_namesakes(it, missed, link.board)
      and (it.id == link.feeder or Link { ..link, onward: it.id }.holds_in(trains, plan.network))
  })
}

// It's left without its last full stop.
fn what_to_do(fallback: Fallback) -> Phrase? {
  match fallback {
    :stay(stop, time) => ending_at("Stay on your train, which reaches {stop}", time)
    :train(time) => ending_at("The next train that way is", time)
    :elsewhere(time, stop, later) => {
      then = match later {
        some(:same_line(leaves)) => ending_at("The next that does is", leaves)
        some(:other_line(it)) => by_other_line(it)
        none => words("No later one does")
      }

      ending_at("The next train that way is", time)
        + words(", but it doesn't call at {stop}. ")
        + then
    }
    :other_line(it) => by_other_line(it)
    :stranded => words("There is no later train that way")
    :unneeded => none
  }
}

fn by_other_line(it: Alternative) -> Phrase {
  ending_at("The next train to {it.stop} is", it.time) + words(" ({it.line})")
}

// The train's name at a station, if it goes on from there to the interchange.
fn boarded(train: Train, station: Str, interchange: Str) -> Phrase? {
  leaving = try Departure.of(train, station)
  if leaving.later_stops().has(interchange) { leaving.name() } else { none }
}
