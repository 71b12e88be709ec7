// What becomes of the planner's work when she loads other files.
import ./journeys { Journey }
import ./pairing
import ./plan { Plan }
import ./service { Version }
import ./transfer { Link }
import ./work { Work }

// Moves the choices and the protected connections from one plan to the next.
pub fn carry_over(edit work: Work, from: Plan, to: Plan) {
  work.choices = from.with_choices(work.choices).choices_for(to)
  var protected = List<Link>()
  for link in work.limits.protected {
    protected.push_unique(Link {
      ..link,
      feeder: follow(link.feeder, from, to),
      onward: follow(link.onward, from, to),
    })
  }

  work.limits.protected = protected
}

// The next files may give a train's number to another, so it's found by its stops and times. If it
// isn't there, it gets an id that no train has, and its connection is flagged.
fn follow(id: Str, from: Plan, to: Plan) -> Text {
  service = from.service(id) else return id
  version: Version = if service.before is none { :after } else { :before }
  train = service.version(version) else panic("a service has a train in one of the timetables")
  alike = to.services.filter_map(other => {
    (try pairing.difference(train, try other.version(version)), other.id != id, copy other.id)
  })

  alike.min()?.2 else "formerly {train.number}"
}

fn link_fits(link: Link, plan: Plan) -> Bool {
  plan.service(link.feeder) is not none and plan.service(link.onward) is not none
}

fn journey_fits(journey: Journey, plan: Plan) -> Bool {
  stations = plan.network.stations()
  stations.has(journey.from) and stations.has(journey.to)
}

// Removes the protected connections and the journeys whose trains or stations aren't in the plan.
pub fn drop_leftovers(edit work: Work, plan: Plan) {
  work.limits.protected.retain(link => link_fits(link, plan))
  work.journeys.retain(journey => journey_fits(journey, plan))
}
