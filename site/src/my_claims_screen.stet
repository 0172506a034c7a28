// A traveler's first screen.
import icons { Icon }
import ../../src/claims { OwnClaim }
import ./layout { Shell }
import ./receipt { StageBadge }
import ./thing_icons { ThingChips }
import ./times

view MyClaimsScreen() at "/claims" in Shell {
  live mine = await Server.claims.mine()

  <title>"Your claims"</title>
  <header>
    <h1>"Your claims"</h1>
    <a class="button primary" href="/claims/new">
      <Icon name={icons.plus}/>"Report missing things"
    </a>
  </header>
  if @mine.is_empty() {
    <p class="empty">
      "Left something at security? Report everything that's missing in one claim."
    </p>
  }
  for own in @mine { <ClaimCard own={own}/> }
}

view ClaimCard(own: OwnClaim) {
  <a class="card stack claim-card" href="/claims/{own.number}" aria-label="Claim {own.number}">
    <div class="row">
      <h2>"Claim {own.number}"</h2>
      <StageBadge stage={own.stage}/>
      <span class="muted end">{times.period(own.report.period)}</span>
    </div>
    <ThingChips things={own.report.lines}/>
  </a>
}
