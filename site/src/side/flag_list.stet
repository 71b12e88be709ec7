import icons { Icon }
import ../desk
import ../rules/cards
import ../rules/flags { Flag }
import ../rules/remedies
import ../rules/service { Choices }
import ../rules/transfer { Link }
import ../rules/wording
import ../selection

// Finding a remedy takes a while, and a long list is no help.
const most_shown = 8

pub view FlagList(flags: [Flag]) {
  live all_cards = cards.gather(flags, desk.plan, desk.links, desk.transfer_series)

  if not flags.is_empty() {
    shown = @all_cards.first_items(most_shown)
    <ul class="flags" aria-label="Flags">
      // With keys of their own, a double press on one card doesn't reach the next as it moves up.
      for card in shown key card[0] { <FlagCard card={card}/> }
    </ul>
    if @all_cards.size > most_shown {
      <p class="muted">
        "The other {flags.size - shown.sum(it => it.size)} move up as these are cleared. "
        "Export lists them all."
      </p>
    }
  }
}

view FlagCard(card: List<Flag>) {
  live flag = card[0]
  live trains = @flag.trains().filter(id => desk.plan.service(id) is not none)
  live links =
    card.filter_map(it => if it is :broken(protection) { copy protection.link() } else { none })

  <li>
    <header>
      <strong><Icon name={icons.circle_alert}/>{wording.headline(@flag)}</strong>
      if card.size > 1 { <span class="count">"{card.size} flags"</span> }
    </header>
    <p>
      {wording.explanation(@flag, desk.plan, desk.work.limits.spacing)}
      if wording.others_on(card, desk.plan) is some(others) { " {others}" }
    </p>
    <div class="buttons">
      if remedies.remedy(desk.plan, desk.work.limits, card) is some(remedy) {
        <button class="small remedy" on.click={apply(remedy)}>
          {wording.remedy(desk.plan, remedy)}
        </button>
      }

      if @flag is :broken(protection) and protection.is_cut_short_in(desk.trains) {
        <ProtectAsFar links={@links}/>
      }

      <span class="shows">
        for id in @trains if id != selection.id {
          <button class="link" on.click={selection.show(id)}>
            "Show {wording.number(desk.plan, id)}"
          </button>
        }
      </span>

      // With a train that's in neither timetable, the only way to clear the flag is to let it go.
      if @flag is :broken(_) and @trains.size < 2 {
        <button class="small remedy" on.click={desk.set_protected(@links, false)}>
          "Stop protecting"
        </button>
      }
    </div>
  </li>
}

// The flags on a card all name the same last stop.
view ProtectAsFar(links: [Link]) {
  (_, last_stop) = desk.plan.billed_departure(links[0].onward, links[0].board) else return

  <button class="small remedy" on.click={desk.protect_as_far_as(links, last_stop)}>
    "Protect as far as {last_stop}"
  </button>
}

// The first train is shown too, with its series if that's all been moved, so that the planner sees
// what was done.
fn apply(remedy: Choices) {
  desk.choose(remedy)
  selection.show(remedy.key_at(0))
  if remedy.size > 1 and selection.members.all(it => remedy.has(it.id)) {
    selection.set_scope(:whole)
  }
}
