// Small views that several parts of the page use.
import icons { Icon }
import ./desk
import ./rules/connections { Fate }
import ./rules/service { Status }
import ./rules/transfer { Link }

pub view IconButton(label: Str, icon: icons.Drawing, ...button) {
  <button type="button" class="ghost icon small" aria-label={label} data-tip={label} ...>
    <Icon name={icon}/>
  </button>
}

pub view LineName(line: Str) {
  <span class="line-tag line-{desk.hue(line)}">{line}</span>
}

pub view StatusBadge(status: Status) {
  <span
    class="badge"
    class.warning={status == :to_review}
    class.success={status is not :to_review | :settled}
  >
    {status.label}
  </span>
}

pub view FateBadge(fate: Fate, label: Str) {
  <span
    class="badge"
    class.danger={fate is :broken | :cut_short}
    class.warning={fate == :stretched}
    class.success={fate == :gained}
  >
    {label}
  </span>
}

// The shield of one connection, or of a series.
pub view ProtectButton(links: [Link], name: Str) {
  live count = links.count(desk.is_protected)
  live is_on = @count == links.size
  live is_partly_on = 0 < @count < links.size
  live tip = if @is_on {
    "Protected. Press to stop"
  } else if @is_partly_on {
    "{@count} of {links.size} are protected. Press to protect all"
  } else if links.size > 1 {
    "Protect these {links.size} connections"
  } else {
    "Protect this connection"
  }

  <button
    class="ghost icon small protect"
    aria-label="Protect {name}"
    aria-pressed={if @is_on { "true" } else if @is_partly_on { "mixed" } else { "false" }}
    data-tip={@tip}
    on.click={desk.set_protected(links, not @is_on)}
  >
    <Icon
      name={
        if @is_on {
          icons.shield_check
        } else if @is_partly_on {
          icons.shield_half
        } else {
          icons.shield
        }
      }
    />
  </button>
}
