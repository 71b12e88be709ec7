// What a station's notice says of the last trains home from there.
import ../clock { marked }
import ../journeys
import ../phrase { words }
import ../plan { Plan }
import ../wording { listed }
import ./topic { Item }

// These are plain words, with no times to move, so they never make a series.
pub fn items(plan: Plan, station: Str) -> List<Item> {
  changed =
    journeys.last_trains_from(plan, station).filter(it => it.before?.leaves != it.now?.leaves)
  var items = List<Item>()
  for (before, now), homes in changed.group_by(it => (it.before?.leaves, it.now?.leaves)) {
    places = listed(homes.map(it => copy it.journey.to))
    sentence = match (before, now) {
      (some(was), some(time)) => "For {places}, leave by {marked(time)} instead of {marked(was)}."
      (none, some(time)) => "You can now get to {places}. Leave by {marked(time)}."
      else => "You can no longer get to {places} by train."
    }

    items.push(Item { topic: :last_trains, sentence: words(sentence) })
  }

  items
}
