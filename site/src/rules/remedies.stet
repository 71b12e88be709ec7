// Tries choices for trains without making them, to show which are safe and to mend flags.
import ./flags { Flag, Limits }
import ./network { Network }
import ./offers
import ./plan { Plan }
import ./protection { Protection }
import ./roster { Roster }
import ./service { Choice, Choices, Service, accepted, restored }
import ./spacing { Clash, Spacing }
import ./together
import ./train { Train }
import ./transfer { Link }

// The nudges that are tried go this far each way.
pub const minutes_tried = 10

// A remedy would sooner move a train this many more minutes than lose a connection, or than move
// a train that hasn't changed.
const cost_of_connection = 5
const cost_of_disturbance = 3

// `lost` counts the trains' connections in the old timetable that wouldn't hold.
pub data Outcome { nudge: Int, choices: Choices, flags: List<Flag>, lost: Int }

// All that the choices for some trains can affect. `others` are the rest of those that run.
data Surroundings { others: Roster, protected: List<Protection>, links: List<Link> }

fn ids_of(services: [Service]) -> Set<Text> { Set.of(services.map(it => copy it.id)) }

fn other_trains(plan: Plan, services: [Service]) -> List<Train> {
  claim result.all_distinct(it => it.id)

  ids = ids_of(services)
  plan.trains().filter(train => not ids.has(train.id))
}

fn surroundings(
  plan: Plan,
  limits: Limits,
  services: [Service],
  take others: Roster,
) -> Surroundings {
  ids = ids_of(services)
  Surroundings {
    others,
    protected: limits.protected.filter(it => involves_any(it.link(), ids)),
    links: offers.among(plan.old_trains(), plan.network).filter(it => involves_any(it, ids)),
  }
}

fn involves_any(link: Link, ids: Set<Text>) -> Bool { ids.has(link.feeder) or ids.has(link.onward) }

// Those of the trains that would run with these choices, by id.
fn trains_with(plan: Plan, services: [Service], choices: Choices) -> Map<Text, Train> {
  trains = services.filter_map(it => {
    it.train_for(choices.get(it.id) else it.standing_choice(), plan.day_starts)
  })

  Map.of(trains, it => (copy it.id, copy it))
}

fn Surroundings.train(self, id: Str, own: Map<Text, Train>) -> read Train? {
  if own.get(id) is some(train) { return train }
  @others.train(id)
}

fn Surroundings.lost(self, own: Map<Text, Train>, network: Network) -> Int {
  @links.count(it => not it.holds_between(@train(it.feeder, own), @train(it.onward, own), network))
}

fn Surroundings.broken(self, own: Map<Text, Train>, network: Network) -> List<Flag> {
  broken = @protected.filter(it => {
    not it.is_kept_by(@train(it.link().feeder, own), @train(it.link().onward, own), network)
  })

  broken.map(it => Flag.broken(it))
}

// The trains may be too close to each other, as well as to the rest.
fn Surroundings.clashes(self, own: Map<Text, Train>, minimum: Spacing) -> List<Flag> {
  trains = own.values()
  var found = List<Clash>()
  for at, train in trains {
    found.append(flags.clashes_with(@others.trains, train, minimum))
    found.append(flags.clashes_with(trains[..at], train, minimum))
  }

  found.map(it => Flag.too_close(it))
}

// What would come of each nudge of the `lead` train, from the earliest to the latest, if all of the
// trains that run moved with it.
pub fn outlook(plan: Plan, limits: Limits, services: [Service], lead: Service) -> List<Outcome> {
  moving = services.filter(it => it.runs())
  others = other_trains(plan, moving)
  around = surroundings(plan, limits, moving, Roster(others))
  nudges_tried().filter_map(nudge => {
    choices = try together.nudged(moving, nudge - lead.standing_choice().nudge, plan.day_starts)
    own = trains_with(plan, moving, choices)
    found = around.broken(own, plan.network) + around.clashes(own, limits.spacing)
    Outcome { nudge, choices, flags: found, lost: around.lost(own, plan.network) }
  })
}

fn nudges_tried() -> List<Int> {
  List.filled_by(2 * minutes_tried + 1, at => at - minutes_tried)
}

// The least disturbing choices that clear a whole card and raise no new flag. They're for the first
// train of each of its flags, or for the second of each.
pub fn remedy(plan: Plan, limits: Limits, card: [Flag]) -> Choices? {
  found = [0, 1].filter_map(side => {
    ids = Set.of(card.map(flag => copy flag.trains()[side]))
    remedy_by(plan.services.filter(it => ids.has(it.id)), plan, limits, card)
  })

  found.min_by(it => it.0)?.1
}

// The best that can be done with these trains, and its cost.
fn remedy_by(services: [Service], plan: Plan, limits: Limits, card: [Flag]) -> (Int, Choices)? {
  if services.is_empty() { return none }
  others = other_trains(plan, services)
  around = surroundings(plan, limits, services, Roster(others))
  now = trains_with(plan, services, Map())
  known = around.broken(now, plan.network) + around.clashes(now, limits.spacing)
  bearable = known.filter(it => not card.any(flag => flag.is_like(it)))
  lost = around.lost(now, plan.network)
  found = candidates(services, plan).filter_map(choices => {
    own = trains_with(plan, services, choices)
    if own.size < services.size or not are_among(around.broken(own, plan.network), bearable) {
      return none
    }

    cost = services.sum(it => disturbance(it, own[it.id]))
    (cost + cost_of_connection * (around.lost(own, plan.network) - lost), copy choices)
  })

  // The spacing takes much the longest to check, so that stops at the first that will do.
  found.sorted_by(it => it.0).first_where(((_, choices)) => {
    are_among(around.clashes(trains_with(plan, services, choices), limits.spacing), bearable)
  })
}

fn are_among(raised: [Flag], known: [Flag]) -> Bool {
  raised.all(flag => known.any(it => it.is_like(flag)))
}

// One train is tried at each minute of its outlook. Several may each stand at another nudge, so
// they move from there.
fn candidates(services: [Service], plan: Plan) -> List<Choices> {
  if services is [only] {
    nudges = nudges_tried().map(nudge => Choice { ..only.standing_choice(), nudge })
    return ([restored, accepted].list() + nudges).map(it => together.chosen(services, it))
  }

  nudges = nudges_tried().filter_map(it => together.nudged(services, it, plan.day_starts))
  [together.chosen(services, restored)].list() + nudges
}

fn disturbance(service: Service, train: Train) -> Int {
  minutes = (train.starts() - service.latest().starts()).abs()
  minutes + if service.change() == :unchanged { cost_of_disturbance } else { 0 }
}
