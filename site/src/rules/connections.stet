// Lists the connections that either timetable offers, and what the plan does to each.
import ./fallback { Fallback }
import ./fallback_spec { is_fallback }
import ./index { Index }
import ./offers { longest_wait }
import ./plan { Plan }
import ./protection { Protection }
import ./transfer { Link, Timing }

pub table Fate | label: Str {
  broken       | "Broken"
  cut_short    | "Cut short"
  stretched    | "Longer wait"
  gained       | "New"
  kept         | "Kept"
}

pub data Connection { link: Link, before: Timing?, now: Timing?, fate: Fate, fallback: Fallback }

// They're in order of time. A protected one is listed even if neither timetable offers it.
pub fn compare(plan: Plan, protected: [Protection]) -> List<Connection> {
  claim every it in result { is_true_of(it, plan, protected) }

  // It lists what either timetable offers and what's protected, and nothing else.
  claim every link: Link {
    result.any(it => it.link == link)
      == (protected.map(it => copy it.link()).has(link)
        or offers.among(plan.old_trains(), plan.network).has(link)
        or offers.among(plan.trains(), plan.network).has(link))
  }

  (old_trains, trains) = (plan.old_trains(), plan.trains())
  (was, is_now) = (Index(old_trains, plan.network), Index(trains, plan.network))
  var found = List<Connection>()
  for link in Set.of(offers.find(was) + offers.find(is_now) + protected.map(it => copy it.link())) {
    found.push(compared(link, was, is_now, plan, protected))
  }

  found.sorted_by(it => it.time())
}

fn compared(
  link: Link,
  was: Index,
  is_now: Index,
  plan: Plan,
  protected: [Protection],
) -> Connection {
  proved require was.trains == plan.old_trains() and was.network == plan.network
  proved require is_now.trains == plan.trains() and is_now.network == plan.network
  claim result.link == link and is_true_of(result, plan, protected)

  (before, now) = (was.timing(link), is_now.timing(link))
  onward = is_now.train(link.onward)
  destination = protected.first_where(it => it.link() == link)?.destination
    else link.destination(was.train(link.onward), onward)
  fate = fate_of(before, now, is_cut_short: link.is_cut_short(onward, destination))
  instead: Fallback = if fate == :broken { fallback.find(is_now, link, plan) } else { :unneeded }
  Connection { link, before, now, fate, fallback: instead }
}

// Its times are those of the old timetable and the plan, so the tables and the flags agree.
pub spec fn is_true_of(it: Connection, plan: Plan, protected: [Protection]) -> Bool {
  opaque

  it.before == it.link.timing_in(plan.old_trains(), plan.network)
    and it.now == it.link.timing_in(plan.trains(), plan.network)
    and (it.fate == :broken) == (not it.link.holds_in(plan.trains(), plan.network))
    and if it.fate == :broken {
      is_fallback(it.fallback, it.link, plan.trains(), plan)
    } else {
      it.fallback == :unneeded
        and (it.fate == :cut_short) == misses_destination(it.link, plan, protected)
    }
}

spec fn misses_destination(link: Link, plan: Plan, protected: [Protection]) -> Bool {
  before = plan.old_trains().first_where(it => it.id == link.onward)
  onward = plan.trains().first_where(it => it.id == link.onward)
  promised = protected.first_where(it => it.link() == link)?.destination
  (promised else link.destination(before, onward)) is some(to)
    and onward?.reaches(link.board, to) is none
}

pub fn Connection.time(self) -> Int { @now?.arrives else @before?.arrives else 0 }

fn fate_of(before: Timing?, now: Timing?, is_cut_short: Bool) -> Fate {
  // Whatever else is said of it, a connection that's short of time is called broken.
  claim (result != :broken) == (now is some(it) and it.arrives + it.walk <= it.departs)

  spare = now?.spare() else -1
  old_spare = before?.spare() else -1
  if spare < 0 { return :broken }
  if is_cut_short { return :cut_short }
  if old_spare < 0 or spare <= longest_wait < old_spare { return :gained }
  if old_spare <= longest_wait < spare { :stretched } else { :kept }
}
