// Where a clerk works on one claim.
import calls
import widgets/dialog
import ../../src/conversation
import ../../src/desk
import ../../src/no_longer_here { DisposedObject }
import ../../src/review { Review }
import ../../src/verifying
import ./disposal_note { DisposalNote }
import ./layout { Fact, Shell }
import ./messages { Messages }
import ./receipt { Lines, Receipt, StageBadge }
import ./thing_icons { ThingLine }
import ./times
import ./tray_match { SuggestedTray }
import ./verified_tray { VerifiedTrayCard }

const trays_at_a_time = 5

view ReviewScreen(number: Int, edit limit: Int = 5) at "/desk/{number}" in Shell {
  live review = await Server.review.one(number, @limit)

  <title>"Claim {number}"</title>
  <header>
    <hgroup>
      <h1 class="row">{@review.traveler} <StageBadge stage={@review.stage}/></h1>
      <p>
        "Claim {number}"
        if not @review.contact.is_blank() { " · {@review.contact}" }
        if @review.is_walk_in { " · Taken at the desk, so they aren't emailed" }
      </p>
    </hgroup>
    if @review.may_decide { <ClaimButtons review={@review}/> }
  </header>
  if not @review.may_decide {
    <p class="alert warning">"This is your own claim, so another clerk has to handle it."</p>
  }
  <div class="workbench">
    <aside class="stack">
      <Reported review={@review}/>
      <Messages
        said={@review.messages}
        may_write={@review.may_decide and @review.stage.is_open and not @review.is_walk_in}
        hint="Ask them to describe something. Don't say what's in a tray."
        on.send={await Server.conversation.write_to_traveler(number, value)}
      />
    </aside>
    <div class="stack">
      for verified in @review.verified key verified.tray.number {
        <VerifiedTrayCard review={@review} verified={verified}/>
      }
      <Receipt returned={@review.returned}/>
      if @review.stage.is_open and not @review.missing.is_empty() {
        <Suggestions review={@review} on.more={@limit = @review.suggested.size + trays_at_a_time}/>
      }
      if not @review.no_longer_here.is_empty() { <NoLongerHere items={@review.no_longer_here}/> }
    </div>
  </div>
}

view ClaimButtons(review: Review) {
  live decision = calls.deciding_on(review.stage)

  fn close() {
    detail = "The desk stops looking. A verified tray that they've had nothing from becomes free for other claims."
    if await dialog.confirm(
      "Close claim {review.number}?",
      detail: detail,
      accept: "Stop looking",
    ) {
      await Server.desk.close(review.number, @decision.seen)
    }
  }

  if review.is_walk_in and review.stage is :searching {
    <a class="button" href="/desk/{review.number}/edit">"Change"</a>
  }
  if review.stage.is_open { <button on.click={await close()}>"Close claim"</button> }
  if review.stage.is_ended() {
    <button on.click={await Server.desk.reopen(review.number)}>"Reopen"</button>
  }
}

view Reported(review: Review) {
  <div class="card stack">
    <h2>"What they reported"</h2>
    <Lines lines={review.report.lines} returned={review.returned}/>
    <dl class="facts">
      <Fact label="Passed through">{times.passage(review.report)}</Fact>
      <Fact label="Filed">{times.full(review.filed)}</Fact>
    </dl>
    if review.corrections > 0 {
      <p class="warning">
        "Changed {review.corrections.with_noun("time", "times")} since it was filed."
      </p>
    }
  </div>
}

view Suggestions(review: Review, on.more) {
  live unseen = review.suggested_count - review.suggested.size

  <h2>"Suggested trays"</h2>
  if review.suggested_count == 0 {
    <p class="empty">
      "There's nothing to suggest among the trays found since {times.full(review.report.period.start())}. New trays appear here as they're logged."
    </p>
  }
  for tray in review.suggested { <SuggestedTray review={review} tray={tray}/> }
  if @unseen > 0 {
    <button on.click={on.more()}>"Show more trays ({@unseen} left)"</button>
  }
  if review.may_decide and not review.ruled_out.is_empty() {
    <div class="row">
      <span class="muted">"Ruled out:"</span>
      for number in review.ruled_out {
        <button class="small" on.click={await Server.verifying.restore(review.number, number)}>
          "Restore tray {number}"
        </button>
      }
    </div>
  }
}

view NoLongerHere(items: [DisposedObject]) {
  <div class="card stack gone">
    <h2>"No longer here"</h2>
    <p class="muted">"These were found around their time, and have been disposed of."</p>
    <ul class="things plain-rows">
      for item in items key (item.tray_number, item.object.id) {
        <li>
          <ThingLine thing={item.object}/>
          <a href="/trays/{item.tray_number}">"Tray {item.tray_number}"</a>
          <DisposalNote disposed={item.disposed}/>
        </li>
      }
    </ul>
  </div>
}
