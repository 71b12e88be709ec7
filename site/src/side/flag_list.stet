import icons { Icon }
import ../desk
import ../parts { ProtectButton }
import ../rules/flags { Flag }
import ../rules/wording
import ../selection

pub view FlagList(flags: [Flag]) {
  if not flags.is_empty() {
    <ul class="flags" aria-label="Flags">
      for at, flag in flags key at { <FlagCard flag={flag}/> }
    </ul>
  }
}

view FlagCard(flag: Flag) {
  live trains = flag.trains().filter(id => desk.plan.service(id) is not none)

  <li>
    <Icon name={icons.circle_alert} class="sign"/>
    <div>
      <strong>{wording.headline(flag)}</strong>
      <p>{wording.explanation(flag, desk.plan, desk.work.limits.spacing)}</p>
      <div class="buttons">
        for id in @trains if id != selection.id {
          <button class="ghost small" on.click={selection.show(id)}>
            "Show {wording.number(desk.plan, id)}"
          </button>
        }

        // With a train that's in neither timetable, the only way to clear the flag is to let it go.
        if flag is :broken(link) and @trains.size < 2 { <ProtectButton link={link}/> }
      </div>
    </div>
  </li>
}
