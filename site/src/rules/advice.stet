// Tries choices for a train without making them, to show which are safe and to mend flags.
import ./connections
import ./flags { Flag, Limits }
import ./plan { Plan }
import ./service { Choice, Service, accepted, restored }
import ./train { Train }
import ./transfer { Link }

// How many minutes each way are tried.
pub const reach = 10

// A remedy would sooner move a train this many more minutes than lose a connection, or than move
// a train that hasn't changed.
const cost_of_connection = 5
const cost_of_disturbance = 3

// `lost` counts the train's connections in the old timetable that wouldn't hold.
pub data Outcome { choice: Choice, flags: List<Flag>, lost: Int }

pub data Remedy { id: Text, choice: Choice }

// All that one train's choices can affect.
data Surroundings { service: Service, others: List<Train>, links: List<Link> }

fn surroundings(plan: Plan, service: Service) -> Surroundings {
  Surroundings {
    service,
    others: plan.trains().filter(train => train.id != service.id),
    links: connections.offered(plan.old_trains(), plan.network)
      .filter(it => it.involves(service.id)),
  }
}

fn Surroundings.outcome(self, choice: Choice, plan: Plan, limits: Limits) -> Outcome? {
  if not @service.allows(choice, plan.day_starts) { return none }
  train = @service.train_for(choice, plan.day_starts)
  var found = List<Flag>()
  for it in limits.protected {
    if not it.link().involves(@service.id) { continue }
    if not it.is_kept_in(@trains_of(it.link(), train), plan.network) { found.push(:broken(it)) }
  }

  if train is some(running) {
    for clash in flags.clashes_with(@others, running, limits.spacing) {
      found.push(:too_close(clash))
    }
  }

  lost = @links.count(link => not link.holds_in(@trains_of(link, train), plan.network))
  Outcome { choice, flags: found, lost }
}

// A link's two trains, if both would run.
fn Surroundings.trains_of(self, link: Link, train: Train?) -> List<Train> {
  own = train else return []
  other = @others.first_where(it => link.involves(it.id)) else return []
  [own, other]
}

// What each nudge of a train would come to, from the earliest to the latest.
pub fn outlook(plan: Plan, limits: Limits, service: Service) -> List<Outcome> {
  around = surroundings(plan, service)
  nudges(service).filter_map(choice => around.outcome(choice, plan, limits))
}

fn nudges(service: Service) -> List<Choice> {
  List.filled_by(2 * reach + 1, at => Choice { ..service.standing_choice(), nudge: at - reach })
}

// The least disturbing choice for either train that clears a flag and raises no new one.
pub fn remedy(plan: Plan, limits: Limits, flag: Flag) -> Remedy? {
  var found = List<(Int, Remedy)>()
  for id in flag.trains() {
    service = plan.service(id) else continue
    around = surroundings(plan, service)
    now = around.outcome(service.standing_choice(), plan, limits) else continue
    for choice in [restored, accepted].list() + nudges(service) {
      then = around.outcome(choice, plan, limits) else continue
      train = service.train_for(choice, plan.day_starts) else continue
      is_safe =
        then.flags.all(it => not it.is_like(flag) and now.flags.any(known => known.is_like(it)))
      if not is_safe { continue }
      cost = disturbance(service, train) + cost_of_connection * (then.lost - now.lost)
      found.push((cost, Remedy { id, choice }))
    }
  }

  found.min_by(it => it.0)?.1
}

fn disturbance(service: Service, train: Train) -> Int {
  minutes = (train.starts() - service.latest().starts()).abs()
  minutes + if service.change() == :unchanged { cost_of_disturbance } else { 0 }
}
