// Which flags are shown, and mended, together.
import ./flags { Flag }
import ./phrase { Phrase }
import ./plan { Plan }
import ./series { Series }
import ./transfer { Link }
import ./wording

// The flags on a card are about one series of connections, and say the same but for their times.
type Subject = alone(Flag) | shared(series: Int, words: Phrase)

// `found` has the series among `links`. A card's flags are in order of time, and it comes where the
// first of them to be raised did.
pub fn gather(flags: [Flag], plan: Plan, links: [Link], found: [Series]) -> List<List<Flag>> {
  var places = Map<Link, (Int, Int)>()
  for number, series in found {
    for step, at in series.members { places[links[at]] = (number, step) }
  }

  cards = flags.group_by(flag => subject(flag, plan, places)).values()
  cards.map(card => card.sorted_by(flag => place(flag, places)?.1 else 0))
}

// Which series its connection is in, and how far along it.
fn place(flag: Flag, places: Map<Link, (Int, Int)>) -> (Int, Int)? {
  if flag is :broken(it) { places.get(it.link()) } else { none }
}

fn subject(flag: Flag, plan: Plan, places: Map<Link, (Int, Int)>) -> Subject {
  if flag is :broken(it) and place(flag, places) is some((series, _)) {
    return :shared(series, phrase.without_times(wording.breach(it, plan)))
  }

  :alone(flag)
}
