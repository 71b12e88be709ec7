// Which departures a station's notice has to tell of, and how each sentence begins.
import ../clock { marked }
import ../phrase { spelled }
import ../plan { Plan }
import ../service { Service }
import ../train { Train }
import ./notices { Notice }
import ./topic { Item, Topic }

pub spec data News { topic: Topic, opening: Text }

// A train that takes another's place isn't news as such, and nor is the one that it replaces.
pub spec fn news_for(service: Service, plan: Plan, station: Str) -> News? {
  is_one_of_two = any other in plan.services {
    takes_place_of(service, other, plan, station) or takes_place_of(other, service, plan, station)
  }

  if is_one_of_two { none } else { news_of(service.before, plan.running(service), station) }
}

// One newly leaves the station and the other no longer does, with one line, time and destination.
spec fn takes_place_of(new: Service, gone: Service, plan: Plan, station: Str) -> Bool {
  (some(was), some(now)) = (gone.before, plan.running(new)) else return false
  plan.running(gone)?.departure_from(station) is none
    and new.before?.departure_from(station) is none
    and was.departure_from(station) is not none
    and was.departure_from(station) == now.departure_from(station)
    and was.line == now.line
    and was.terminus().station == now.terminus().station
}

// The heading that a change to a departure belongs under, and how its sentence begins.
pub spec fn news_of(before: Train?, now: Train?, station: Str) -> News? {
  (was, is_now) = (before?.departure_from(station), now?.departure_from(station))
  (was_to, to) = (before?.terminus().station else "", now?.terminus().station else "")
  match (was, is_now) {
    (none, none) => none
    (none, some(time)) => News { topic: :added, opening: "{marked(time)} to {to}, calling at " }
    (some(time), none) => News { topic: :withdrawn, opening: "The {marked(time)} to {was_to} " }
    (some(from), some(time)) => if from == time {
      none
    } else {
      News {
        topic: if time < from { :earlier } else { :later },
        opening: "The {marked(from)} to {was_to} now leaves at {marked(time)}",
      }
    }
  }
}

pub spec fn has_news(notice: Notice, news: News) -> Bool {
  any section in notice.sections {
    section.topic == news.topic
      and section.entries
        .flat_map(own => own.sentences)
        .any(it => spelled(it).starts_with(news.opening.bytes))
  }
}

pub spec fn tells(item: Item, news: News) -> Bool {
  item.topic == news.topic and spelled(item.sentence).starts_with(news.opening.bytes)
}
