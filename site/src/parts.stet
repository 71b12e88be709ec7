// Small views that several parts of the page use.
import icons { Icon }
import ./desk
import ./rules/service { Status }

pub view IconButton(label: Str, icon: icons.Drawing, ...button) {
  <button type="button" class="ghost icon small" aria-label={label} data-tip={label} ...>
    <Icon name={icon}/>
  </button>
}

pub view LineName(line: Str) {
  <span class="line-tag line-{desk.hue(line)}">{line}</span>
}

pub view StatusBadge(status: Status) {
  <span
    class="badge"
    class.warning={status == :to_review}
    class.success={status is :accepted | :restored | :nudged}
  >
    {status.label}
  </span>
}
