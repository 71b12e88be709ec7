// A row of minutes, each colored by what nudging the train there would do.
import ../desk
import ../rules/advice { Outcome }
import ../rules/clock
import ../rules/service { Service }
import ../selection

pub view Outlook(service: Service) {
  <div class="outlook">
    <div class="minutes" role="group" aria-label="Nudges">
      for outcome in advice.outlook(desk.plan, desk.work.limits, service) key outcome.choice.nudge {
        nudge = outcome.choice.nudge
        <button
          class="plain"
          class.flagged={not outcome.flags.is_empty()}
          class.lossy={outcome.lost > 0}
          aria-label={describe(outcome)}
          aria-pressed={outcome.choice == service.standing_choice()}
          data-tip={describe(outcome)}
          style.grid-column="{nudge + advice.reach + 1}"
          tabindex="-1"
          on.click={selection.choose(outcome.choice)}
        >
          if nudge % 5 == 0 { <span>{clock.signed(nudge).replace(" min", "")}</span> }
        </button>
      }
    </div>
    <p>
      <span><i></i>"Clear"</span>
      <span><i class="lossy"></i>"Loses a connection"</span>
      <span><i class="flagged"></i>"Flagged"</span>
    </p>
  </div>
}

fn describe(outcome: Outcome) -> Text {
  effect = if not outcome.flags.is_empty() {
    outcome.flags.size.with_noun("flag", "flags")
  } else if outcome.lost > 0 {
    "loses {outcome.lost.with_noun("connection", "connections")}"
  } else {
    "clear"
  }

  "{clock.signed(outcome.choice.nudge)}: {effect}"
}
