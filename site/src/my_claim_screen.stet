// One of a traveler's own claims.
import calls
import icons { Icon }
import widgets/dialog
import ../../share/things { Look }
import ../../src/airport
import ../../src/claims { OwnClaim }
import ../../src/conversation
import ./layout { Shell }
import ./messages { Messages }
import ./receipt { Lines, Receipt }
import ./thing_icons { LookLine }
import ./times

view MyClaimScreen(number: Int) at "/claims/{number}" in Shell {
  live own = await Server.claims.one(number)
  live about = await Server.airport.about()

  <title>"Claim {number}"</title>
  <header>
    <hgroup><h1>"Claim {number}"</h1><p>"{@about.name} · {times.passage(@own.report)}"</p></hgroup>
    if @own.stage is :searching { <a class="button" href="/claims/{number}/edit">"Change"</a> }
    if @own.stage.is_open { <WithdrawButton own={@own}/> }
  </header>
  <News own={@own} directions={@about.directions}/>
  <Waiting looks={@own.waiting}/>
  <div class="halves">
    <div class="card stack">
      <h2>"What you reported"</h2>
      <Lines lines={@own.report.lines} returned={@own.returned}/>
    </div>
    <Receipt returned={@own.returned}/>
    <Messages
      said={@own.messages}
      may_write={@own.stage.is_open}
      hint="Remembered something else? Tell the desk."
      on.send={await Server.conversation.write_to_desk(number, value)}
    />
  </div>
}

view News(own: OwnClaim, directions: Str) {
  <div class="news" class.ready={own.stage is :ready} role="status">
    match own.stage {
      :searching => <Headline icon={icons.search} title="We're looking">
        "A clerk compares your list with what's been left at the checkpoint. We'll email you when they've matched something to you."
      </Headline>
      :ready => <Headline icon={icons.package_check} title="We have something of yours">
        "{directions}\nBring photo ID, and quote claim {own.number}."
      </Headline>
      :part_returned => <Headline icon={icons.search} title="Some things are back with you">
        "We're still looking for the rest."
      </Headline>
      :completed => <Headline icon={icons.circle_check} title="Everything is back with you">
        "Safe travels."
      </Headline>
      :closed => <Headline icon={icons.archive} title="The desk has closed this claim">
        "Nobody is looking for these things any more."
      </Headline>
      :withdrawn => <Headline icon={icons.archive} title="You withdrew this claim">
        "If something is missing after all, send a new one."
      </Headline>
    }
  </div>
}

view Headline(icon: icons.Drawing, title: Str, children: view()) {
  <Icon name={icon}/>
  <div><h2>{title}</h2><p>children()</p></div>
}

view Waiting(looks: [Look]) {
  if not looks.is_empty() {
    <div class="card stack waiting">
      <h2>"Waiting for you"</h2>
      <ul class="things plain-rows">
        for i, look in looks key i { <li><LookLine look={look}/></li> }
      </ul>
      <p class="muted">"A clerk will check each of these with you."</p>
    </div>
  }
}

view WithdrawButton(own: OwnClaim) {
  live decision = calls.deciding_on(own.stage)

  <button
    on.click={
      detail = "The desk will stop looking, and won't keep anything for you."
      if await dialog.confirm(
        "Withdraw this claim?",
        detail: detail,
        accept: "Withdraw claim",
        is_destructive: true,
      ) {
        await Server.claims.withdraw(own.number, @decision.seen)
      }
    }
  >
    "Withdraw"
  </button>
}
