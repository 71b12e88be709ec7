// A row of minutes, each colored by what nudging a train there would do. The others that are
// covered move with it.
import ../desk
import ../rules/clock
import ../rules/remedies { Outcome }
import ../rules/service { Service }
import ../selection

pub view Outlook(lead: Service) {
  live outcomes = remedies.outlook(desk.plan, desk.work.limits, selection.covered, lead)

  <div class="outlook">
    <div class="minutes" role="group" aria-label="Nudges">
      for outcome in @outcomes key outcome.nudge {
        nudge = outcome.nudge
        <button
          class="plain"
          class.flagged={not outcome.flags.is_empty()}
          class.lossy={outcome.lost > 0}
          aria-label={describe(outcome)}
          aria-pressed={nudge == lead.standing_choice().nudge}
          data-tip={describe(outcome)}
          style.grid-column="{nudge + remedies.minutes_tried + 1}"
          tabindex="-1"
          on.click={desk.choose(outcome.choices)}
        >
          if nudge % 5 == 0 { <span>{clock.signed(nudge).replace(" min", "")}</span> }
        </button>
      }
    </div>
    <p>
      <span><i></i>"Clear"</span>
      <span><i class="lossy"></i>"Loses a connection"</span>
      <span><i class="flagged"></i>"Flagged"</span>
    </p>
  </div>
}

fn describe(outcome: Outcome) -> Text {
  effect = if not outcome.flags.is_empty() {
    outcome.flags.size.with_noun("flag", "flags")
  } else if outcome.lost > 0 {
    "loses {outcome.lost.with_noun("connection", "connections")}"
  } else {
    "clear"
  }

  "{clock.signed(outcome.nudge)}: {effect}"
}
