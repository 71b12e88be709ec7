// Small views that several parts of the page use.
import icons { Icon }
import ./desk
import ./rules/connections { Fate }
import ./rules/service { Status }
import ./rules/transfer { Link }
import ./rules/wording

pub view IconButton(label: Str, icon: icons.Drawing, ...button) {
  <button type="button" class="ghost icon small" aria-label={label} data-tip={label} ...>
    <Icon name={icon}/>
  </button>
}

pub view LineName(line: Str) {
  <span class="line-tag line-{desk.hue(line)}">{line}</span>
}

pub view StatusBadge(status: Status) {
  <span
    class="badge"
    class.warning={status == :to_review}
    class.success={status is not :to_review | :settled}
  >
    {status.label}
  </span>
}

pub view FateBadge(fate: Fate) {
  <span
    class="badge"
    class.danger={fate is :broken | :cut_short}
    class.warning={fate == :stretched}
    class.success={fate == :gained}
  >
    {fate.label}
  </span>
}

pub view ProtectButton(link: Link) {
  live is_on = desk.is_protected(link)

  <button
    class="ghost icon small protect"
    aria-label="Protect {wording.both_trains(desk.plan, link)}"
    aria-pressed={@is_on}
    data-tip={if @is_on { "Protected. Press to stop" } else { "Protect this connection" }}
    on.click={desk.set_protected(link, not @is_on)}
  >
    <Icon name={if @is_on { icons.shield_check } else { icons.shield }}/>
  </button>
}
