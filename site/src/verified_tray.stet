// A tray that has been verified for a claim.
import icons { Icon }
import ../../src/review { Review, VerifiedTray }
import ./thing_icons { ThingLine }
import ./times
import ./tray_match { TrayHeading, Verdict }
import ../../src/verifying

pub view VerifiedTrayCard(review: Review, verified: VerifiedTray) {
  live tray = verified.tray

  <article class="card stack verified" aria-label="Tray {@tray.number}">
    <TrayHeading review={review} tray={@tray}>
      <span class="badge success"><Icon name={icons.badge_check}/>"Verified"</span>
    </TrayHeading>
    <p class="proof">
      <strong>"{verified.proof.name()}: "</strong>
      "{verified.method.label}. Checked by {verified.clerk}, {times.full(verified.at)}."
    </p>
    <ul class="tray-bin things">
      for comparison in @tray.comparisons key comparison.object.id {
        <li class="comparison" class.companion={comparison.line is none}>
          <ThingLine thing={comparison.object}/>
          <Verdict comparison={comparison}/>
        </li>
      }
    </ul>
    if review.may_decide {
      <button
        class="ghost"
        on.click={await Server.verifying.undo(review.number, @tray.number, verified.proof.id)}
      >
        "Undo verification"
      </button>
    }
  </article>
}
