// A tray that has been verified for a claim.
import icons { Icon }
import ../../src/review { Review, VerifiedTray }
import ./handover_form { HandoverForm }
import ./times
import ./tray_match { TrayHeading }
import ../../src/verifying

pub view VerifiedTrayCard(review: Review, verified: VerifiedTray) {
  live tray = verified.tray

  <article class="card stack verified" aria-label="Tray {@tray.number}">
    <TrayHeading review={review} tray={@tray}>
      <span class="badge success"><Icon name={icons.badge_check}/>"Verified"</span>
    </TrayHeading>
    <p class="proof">
      <strong>"{verified.proof.name()}: "</strong>
      "{verified.method.label}. Checked by {verified.clerk}, {times.full(verified.at)}."
    </p>
    if @tray.comparisons.is_empty() {
      <p class="muted">"Nothing more in this tray can be theirs."</p>
    } else if review.may_decide and not review.stage.is_ended() {
      <HandoverForm review={review} verified={verified}>
        if not verified.has_handed_over {
          <button
            type="button"
            class="ghost"
            on.click={await Server.verifying.undo(review.number, @tray.number, verified.proof.id)}
          >
            "Undo verification"
          </button>
        }
      </HandoverForm>
    }
  </article>
}
