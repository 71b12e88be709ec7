// What the side of the page shows while no train is selected.
import icons { Icon }
import ../desk
import ../rules/spacing { Spacing }
import ../rules/wording
import ../selection
import ./flag_list { FlagList }

pub view Overview() {
  <section class="overview" aria-label="Flags and limits">
    if desk.raised.is_empty() {
      <h2 class="success"><Icon name={icons.circle_check}/>"Nothing is flagged"</h2>
      <p class="muted">{wording.all_clear(desk.work.limits)}</p>
    } else {
      <h2>"{desk.raised.size.with_noun("flag", "flags")} to look at"</h2>
      <FlagList flags={desk.raised}/>
    }

    if desk.to_review > 0 {
      <button on.click={selection.show_next_to_review()}>
        "Review {desk.to_review.with_noun("changed train", "changed trains")}"
        <Icon name={icons.arrow_right}/>
      </button>
    }

    <SpacingField/>
    <p class="hint">
      <Icon name={icons.mouse_pointer_click}/>
      "Click a train on the chart to accept or restore it. "
      "Drag it sideways to nudge it, and watch its connections."
    </p>
  </section>
}

view SpacingField() {
  <label class="beside">
    "Minimum spacing between trains"
    <select value={desk.work.limits.spacing} on.change={set_spacing(value)}>
      for minutes in 1..=30 { <option value={minutes}>"{minutes} min"</option> }
    </select>
  </label>
}

fn set_spacing(minutes: Spacing) { desk.change(it => it.limits.spacing = minutes) }
