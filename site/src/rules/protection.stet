// A connection that the planner has asked the plan to keep.
import format { Flat }
import json { Json }
import ./network { Network }
import ./plan { Plan }
import ./train { Train }
import ./transfer { Link }

// Work that was saved with bare links reads as protections with no destination.
pub data Protection { flat_link: Flat<Link>, destination: Text? }
pub Protection is Json

pub fn Protection.new(link: Link, destination: Text?) -> Protection {
  Protection { flat_link: Flat(link), destination }
}

pub fn Protection.link(self) -> read Link { @flat_link.value }

// Gives it its connection's destination, unless it has one. It's only left with none if no choice
// would let the change be made.
pub fn Protection.with_destination(self, plan: Plan) -> Protection {
  claim result.link() == @link()
  claim if @destination is not none { result.destination == @destination }

  // It's the old train's last stop if that leaves from there, and otherwise the last in the plan.
  spec before = plan.service(@link().onward)?.before
  claim every now in plan.trains() {
    if @destination is none
        and now.id == @link().onward
        and now.departure_from(@link().board) is not none {
      result.destination
        == if before is some(was) and was.departure_from(@link().board) is not none {
          was.terminus().station
        } else {
          now.terminus().station
        }
    }
  }

  onward = plan.service(@link().onward)
  Protection(@link(), @destination else @link().destination(onward?.before, onward?.after))
}

// The change can be made, and its train goes on to the destination. Flags and remedies both go by
// this.
pub fn Protection.is_kept_by(
  self,
  feeder: read Train?,
  onward: read Train?,
  network: Network,
) -> Bool {
  @link().holds_between(feeder, onward, network) and not @link().is_cut_short(onward, @destination)
}

pub fn Protection.is_kept_in(self, trains: [Train], network: Network) -> Bool {
  feeder: read Train? = trains.first_where(it => it.id == @link().feeder)
  onward: read Train? = trains.first_where(it => it.id == @link().onward)
  @is_kept_by(feeder, onward, network)
}

pub fn Protection.is_cut_short_in(self, trains: [Train]) -> Bool {
  @link().is_cut_short(trains.first_where(it => it.id == @link().onward), @destination)
}

// Protects each link with its own destination, unless it's protected already.
pub fn add(edit protected: List<Protection>, links: [Link], plan: Plan) {
  claim protected.starts_with(old protected)
  claim every link in links { protected.any(it => it.link() == link) }
  claim every added in protected[(old protected).size..] {
    links.has(added.link())
      and (old protected).all(it => it.link() != added.link())
      and added == Protection(added.link(), none).with_destination(plan)
  }

  for link in links {
    if protected.any(it => it.link() == link) { continue }
    protected.push(Protection(link, none).with_destination(plan))
  }
}
