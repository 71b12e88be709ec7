// Puts together what passengers at a station need to be told. They don't know trains by number, so
// a notice names them by time and destination.
import ../connections { Connection }
import ../entry { Entry }
import ../phrase { Phrase }
import ../plan { Plan }
import ../protection { Protection }
import ./changed_departures
import ./last_ways_home
import ./lost_connections
import ./news_spec { has_news, news_for }
import ./topic { Item, Topic }

pub data Section { key topic: Topic, entries: List<Entry> }

pub data Notice { key station: Text, sections: List<Section> }

pub const footnote = "⁺¹ After midnight, in the night that follows the day's service."

pub fn for_station(plan: Plan, transfers: [Connection], station: Str) -> Notice {
  claim result.station == station

  // A train that leaves from here at another time, or no longer does, or newly does, is told of.
  claim every service in plan.services {
    if news_for(service, plan, station) is some(news) { has_news(result, news) }
  }

  items = changed_departures.items(plan, station)
    + lost_connections.items(plan, transfers, station)
    + last_ways_home.items(plan, station)
  Notice { station, sections: by_topic(items) }
}

fn by_topic(items: [Item]) -> List<Section> {
  claim every item in items {
    result.any(
      it => it.topic == item.topic and it.entries.flat_map(own => own.sentences).has(item.sentence)
    )
  }

  // Written out again, a heading's entries give its own sentences, and no others.
  claim result.all_distinct(it => it.topic)
  claim every section in result {
    is_permutation(
      section.entries.flat_map(own => own.sentences),
      sentences_on(section.topic, items),
    )
  }

  sections =
    Topic.all.map(topic => Section { topic, entries: entry.gather(sentences_on(topic, items)) })
  sections.filter(it => not it.entries.is_empty())
}

fn sentences_on(topic: Topic, items: [Item]) -> List<Phrase> {
  claim every item in items { item.topic != topic or result.has(item.sentence) }

  items.filter(it => it.topic == topic).map(it => copy it.sentence)
}

// A station where nothing changes has none. A protected connection is told of as any listed one is.
pub fn for_every_station(plan: Plan, protected: [Protection]) -> List<Notice> {
  claim every station in plan.network.stations() {
    every service in plan.services {
      if news_for(service, plan, station) is some(news) {
        result.any(it => it.station == station and has_news(it, news))
      }
    }
  }

  transfers = connections.compare(plan, protected)
  notices = plan.network.stations().map(station => for_station(plan, transfers, station))
  notices.filter(it => not it.sections.is_empty())
}

// What `for_every_station` would give if no other station had a notice. It doesn't work the others
// out, since that takes seconds on a large railway.
pub fn for_only(plan: Plan, protected: [Protection], station: Str) -> List<Notice> {
  // It's the notice that the station has on screen, and never another's.
  spec shown = for_station(plan, connections.compare(plan, protected), station)
  claim result.size == if shown.sections.is_empty() { 0 } else { 1 }
  claim every it in result { it == shown and it.station == station }

  // That's also the one that it has among all the notices.
  claim if for_every_station(plan, protected) returns all {
    (every it in all { it.station != station or result.has(it) })
      and (not plan.network.stations().has(station) or every it in result { all.has(it) })
  }

  notice = for_station(plan, connections.compare(plan, protected), station)
  if notice.sections.is_empty() { [] } else { [notice] }
}

pub fn Notice.needs_footnote(self) -> Bool {
  @sections.any(section => section.entries.any(it => it.text().contains("⁺¹")))
}
