import icons { Icon }
import ../desk
import ../rules/advice { Remedy }
import ../rules/flags { Flag }
import ../rules/transfer { Link }
import ../rules/wording
import ../selection

// Finding a remedy takes a while, and a long list is no help.
const most_shown = 8

pub view FlagList(flags: [Flag]) {
  if not flags.is_empty() {
    <ul class="flags" aria-label="Flags">
      // With keys of their own, a double press on one card doesn't reach the next as it moves up.
      for flag in flags.first_items(most_shown) key flag { <FlagCard flag={flag}/> }
    </ul>
    if flags.size > most_shown {
      <p class="muted">
        "The other {flags.size - most_shown} move up as these are cleared. Export lists them all."
      </p>
    }
  }
}

view FlagCard(flag: Flag) {
  live trains = flag.trains().filter(id => desk.plan.service(id) is not none)

  <li>
    <strong><Icon name={icons.circle_alert}/>{wording.headline(flag)}</strong>
    <p>{wording.explanation(flag, desk.plan, desk.work.limits.spacing)}</p>
    <div class="buttons">
      if advice.remedy(desk.plan, desk.work.limits, flag) is some(remedy) {
        <button class="small remedy" on.click={apply(remedy)}>
          {wording.remedy(desk.plan, remedy)}
        </button>
      }

      if flag is :broken(protection) and protection.is_cut_short_in(desk.trains) {
        <ProtectAsFar link={protection.link()}/>
      }

      <span class="shows">
        for id in @trains if id != selection.id {
          <button class="link" on.click={selection.show(id)}>
            "Show {wording.number(desk.plan, id)}"
          </button>
        }
      </span>

      // With a train that's in neither timetable, the only way to clear the flag is to let it go.
      if flag is :broken(protection) and @trains.size < 2 {
        <button class="small remedy" on.click={desk.set_protected([protection.link()], false)}>
          "Stop protecting"
        </button>
      }
    </div>
  </li>
}

view ProtectAsFar(link: Link) {
  (_, last_stop) = desk.plan.billed_departure(link.onward, link.board) else return

  <button class="small remedy" on.click={desk.protect_as_far_as(link, last_stop)}>
    "Protect as far as {last_stop}"
  </button>
}

// The train is shown too, so that the planner sees what was done.
fn apply(remedy: Remedy) {
  desk.choose(Map.of([remedy], it => (copy it.id, it.choice)))
  selection.show(remedy.id)
}
