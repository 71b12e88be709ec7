// The selected train, with the buttons that accept, restore and nudge it.
import icons { Icon }
import ../desk
import ../parts { LineName, ProtectButton, StatusBadge }
import ../rules/phrase
import ../rules/service { Service, accepted, restored }
import ../rules/wording
import ../selection
import ./flag_list { FlagList }
import ./outlook { Outlook }
import ./stop_table { StopTable }

pub view Inspector(service: Service) {
  live train = selection.running else service.latest()

  <section class="inspector" aria-label="Selected train">
    <Steps service={service}/>
    <header>
      <LineName line={@train.line}/>
      <span class="muted numbers">{wording.numbers(service)}</span>
      <StatusBadge status={service.status()}/>
    </header>
    <h2>{@train.title()}</h2>
    <p class="proposal">
      <span class="muted">"New timetable: "</span>
      {wording.difference(service.before, service.after)}
    </p>
    if service.change() != :unchanged { <Decision service={service}/> }
    if selection.running is not none {
      <Nudge service={service}/>
      <Outlook lead={service}/>
    }

    <FlagList flags={desk.raised.filter(flag => flag.involves(service.id))}/>
    <Connections id={service.id}/>
    <h3>"Times"</h3>
    <StopTable before={service.before} now={selection.running}/>
  </section>
}

view Steps(service: Service) {
  live is_last = desk.plan.services.all(it => it.status() != :to_review or it.id == service.id)

  <div class="steps">
    <button class="ghost small" on.click={selection.set(none)}>
      <Icon name={icons.x}/>"Close"
    </button>
    <button class="ghost small" disabled={@is_last} on.click={selection.show_next_to_review()}>
      "Next to review"
      <Icon name={icons.arrow_right}/>
    </button>
  </div>
}

view Decision(service: Service) {
  <div class="decision">
    <button aria-pressed={service.choice == accepted} on.click={selection.choose(accepted)}>
      <Icon name={icons.check}/>
      if service.after is none { "Accept withdrawal" } else { "Accept new" }
    </button>
    <button aria-pressed={service.choice == restored} on.click={selection.choose(restored)}>
      <Icon name={icons.history}/>
      if service.before is none { "Leave it out" } else { "Restore old" }
    </button>
  </div>
}

view Nudge(service: Service) {
  live choice = service.standing_choice()
  live times = if @choice.version == :before { "old" } else { "new" }

  <div class="nudge">
    <button
      class="icon"
      aria-label="A minute earlier"
      disabled={selection.nudged(-1) is none}
      on.click={selection.nudge(-1)}
    >
      <Icon name={icons.minus}/>
    </button>
    <output>
      if @choice.nudge == 0 {
        "At its {@times} times"
      } else {
        "{wording.moved(@choice.nudge)} than its {@times} times"
      }
    </output>
    <button
      class="icon"
      aria-label="A minute later"
      disabled={selection.nudged(1) is none}
      on.click={selection.nudge(1)}
    >
      <Icon name={icons.plus}/>
    </button>
  </div>
}

view Connections(id: Str) {
  live own = desk.transfers.filter(it => it.link.involves(id))

  if not @own.is_empty() {
    <h3>"Connections"</h3>
    <ul class="connections">
      for connection in @own key connection.link {
        name = wording.both_trains(desk.plan, connection.link)
        <li class="fate-{connection.fate.name}">
          <div>
            <span>{name}</span>
            <small>
              "{connection.link.place()} · "
              <b>{phrase.text(wording.outcome(connection))}</b>
              if connection.fate == :cut_short { <b>" · {connection.fate.label}"</b> }
            </small>
          </div>
          <ProtectButton links={[connection.link]} name={name}/>
        </li>
      }
    </ul>
  }
}
