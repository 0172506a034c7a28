// Where a clerk works on one claim.
import ../../src/review { Review }
import ./layout { Fact, Shell }
import ./receipt { Lines, Receipt }
import ./times
import ./tray_match { SuggestedTray }
import ./verified_tray { VerifiedTrayCard }

const trays_at_a_time = 5

view ReviewScreen(number: Int, edit limit: Int = 5) at "/desk/{number}" in Shell {
  live review = await Server.review.one(number, @limit)

  <title>"Claim {number}"</title>
  <header>
    <hgroup>
      <h1>{@review.traveler}</h1>
      <p>"Claim {number} · {@review.contact}"</p>
    </hgroup>
  </header>
  <div class="workbench">
    <aside class="stack">
      <Reported review={@review}/>
    </aside>
    <div class="stack">
      for verified in @review.verified key verified.tray.number {
        <VerifiedTrayCard review={@review} verified={verified}/>
      }
      <Receipt returned={@review.returned}/>
      <Suggestions review={@review} on.more={@limit = @review.suggested.size + trays_at_a_time}/>
    </div>
  </div>
}

view Reported(review: Review) {
  <div class="card stack">
    <h2>"What they reported"</h2>
    <Lines lines={review.report.lines} returned={review.returned}/>
    <dl class="facts">
      <Fact label="Passed through">{times.passage(review.report)}</Fact>
      <Fact label="Filed">{times.full(review.filed)}</Fact>
    </dl>
    if review.corrections > 0 {
      <p class="warning">
        "Changed {review.corrections.with_noun("time", "times")} since it was filed."
      </p>
    }
  </div>
}

view Suggestions(review: Review, on.more) {
  live unseen = review.suggested_count - review.suggested.size

  <h2>"Suggested trays"</h2>
  if review.suggested_count == 0 {
    <p class="empty">
      "No tray found since {times.full(review.report.period.start())} has what's missing. New trays appear here as they're logged."
    </p>
  }
  for tray in review.suggested { <SuggestedTray review={review} tray={tray}/> }
  if @unseen > 0 {
    <button on.click={on.more()}>"Show more trays ({@unseen} left)"</button>
  }
}
