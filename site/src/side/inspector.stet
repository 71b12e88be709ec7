// The selected train, with the buttons that accept, restore and nudge it.
import icons { Icon }
import ../desk
import ../parts { LineName, ProtectButton, StatusBadge }
import ../rules/phrase
import ../rules/service { Service, accepted, restored }
import ../rules/wording
import ../selection { Scope }
import ./flag_list { FlagList }
import ./outlook { Outlook }
import ./stop_table { StopTable }

pub view Inspector(service: Service) {
  live train = selection.running else service.latest()

  <section class="inspector" aria-label="Selected train">
    <Steps service={service}/>
    <header>
      <LineName line={@train.line}/>
      <span class="muted numbers">{wording.numbers(service)}</span>
      <StatusBadge status={service.status()}/>
    </header>
    <h2>{@train.title()}</h2>
    <p class="proposal">
      <span class="muted">"New timetable: "</span>
      {wording.difference(service.before, service.after)}
    </p>
    if selection.members.size > 1 { <Scopes/> }
    if service.change() != :unchanged { <Decision service={service}/> }
    if selection.lead is some(lead) {
      <Nudge lead={lead}/>
      <Outlook lead={lead}/>
    }

    <FlagList flags={desk.raised.filter(flag => flag.trains().any(id => selection.covers(id)))}/>
    <Connections id={service.id}/>
    <h3>"Times"</h3>
    <StopTable before={service.before} now={selection.running}/>
  </section>
}

view Steps(service: Service) {
  live is_last = desk.plan.services.all(it => it.status() != :to_review or it.id == service.id)

  <div class="steps">
    <button class="ghost small" on.click={selection.set(none)}>
      <Icon name={icons.x}/>"Close"
    </button>
    <button class="ghost small" disabled={@is_last} on.click={selection.show_next_to_review()}>
      "Next to review"
      <Icon name={icons.arrow_right}/>
    </button>
  </div>
}

view Scopes() {
  <div class="segmented scopes" role="group" aria-label="Trains to act on">
    for scope in Scope.all {
      <button aria-pressed={selection.scope == scope} on.click={selection.set_scope(scope)}>
        match scope {
          :alone => "This train"
          :and_later => "This and later"
          :whole => "All {selection.members.size}"
        }
      </button>
    }
  </div>
}

view Decision(service: Service) {
  <div class="decision">
    <button
      aria-pressed={selection.covered.all(it => it.choice == accepted)}
      on.click={selection.choose(accepted)}
    >
      <Icon name={icons.check}/>
      if service.after is none { "Accept withdrawal" } else { "Accept new" }
    </button>
    <button
      aria-pressed={selection.covered.all(it => it.choice == restored)}
      on.click={selection.choose(restored)}
    >
      <Icon name={icons.history}/>
      if service.before is none {
        "Leave {if selection.covered.size > 1 { "them" } else { "it" }} out"
      } else {
        "Restore old"
      }
    </button>
  </div>
}

view Nudge(lead: Service) {
  live choice = lead.standing_choice()
  live moving = selection.covered.filter(it => it.runs())
  live whose = if @moving.size > 1 { "their" } else { "its" }
  live times = "{@whose} {if @choice.version == :before { "old" } else { "new" }} times"

  <div class="nudge">
    <button
      class="icon"
      aria-label="A minute earlier"
      disabled={selection.nudged(-1) is none}
      on.click={selection.nudge(-1)}
    >
      <Icon name={icons.minus}/>
    </button>
    <output>
      if @moving.any(it => it.standing_choice() != @choice) {
        "Each from where it stands"
      } else if @choice.nudge == 0 {
        "At {@times}"
      } else {
        "{wording.moved(@choice.nudge)} than {@times}"
      }
    </output>
    <button
      class="icon"
      aria-label="A minute later"
      disabled={selection.nudged(1) is none}
      on.click={selection.nudge(1)}
    >
      <Icon name={icons.plus}/>
    </button>
  </div>
}

view Connections(id: Str) {
  live own = desk.transfers.filter(it => it.link.involves(id))

  if not @own.is_empty() {
    <h3>"Connections"</h3>
    <ul class="connections">
      for connection in @own key connection.link {
        name = wording.both_trains(desk.plan, connection.link)
        <li class="fate-{connection.fate.name}">
          <div>
            <span>{name}</span>
            <small>
              "{connection.link.place()} · "
              <b>{phrase.text(wording.outcome(connection))}</b>
              if connection.fate == :cut_short { <b>" · {connection.fate.label}"</b> }
            </small>
          </div>
          <ProtectButton links={[connection.link]} name={name}/>
        </li>
      }
    </ul>
  }
}
