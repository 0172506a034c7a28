// One of a traveler's own claims.
import ../../src/claims
import ./layout { Shell }
import ./thing_icons { ThingLine }
import ./times

view MyClaimScreen(number: Int) at "/claims/{number}" in Shell {
  live own = await Server.claims.one(number)

  <title>"Claim {number}"</title>
  <header>
    <hgroup><h1>"Claim {number}"</h1><p>{times.passage(@own.report)}</p></hgroup>
    <a class="button" href="/claims/{number}/edit">"Change"</a>
  </header>
  <ul class="things" aria-label="What you reported">
    for line in @own.report.lines { <li><ThingLine thing={line}/></li> }
  </ul>
}
