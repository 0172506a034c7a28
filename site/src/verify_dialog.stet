// Where a clerk records how a traveler showed that an object is theirs.
import calls
import widgets/dialog
import ../../share/reports { Method }
import ../../share/things { descriptions_of, Thing }
import ../../src/review { Review }
import ../../src/verifying { Evidence }

pub view VerifyButton(review: Review, tray_number: Int, object: Thing) {
  live decision = calls.deciding_on(Evidence { report: review.report, object })
  var is_open = false

  <button
    class="small"
    aria-label="Verify {object.name()} in tray {tray_number}"
    on.click={@is_open = true}
  >
    "Verify"
  </button>
  if @is_open {
    <dialog.Dialog aria-label="Verify an object" on.close={@is_open = false}>
      <form
        on.submit={await Server.verifying.verify(review.number, tray_number, @decision.seen, form)}
      >
        <h2>"Is it theirs? {object.name()}, tray {tray_number}"</h2>
        <Accounts review={review} object={object}/>
        <fieldset>
          <legend>"How did they show it?"</legend>
          for method in Method.all {
            <label>
              <input type="radio" name="method" value={method.name} required/> {method.label}
            </label>
          }
        </fieldset>
        <footer>
          <button type="button" on.click={@is_open = false}>"Cancel"</button>
          <button class="primary">"It's theirs"</button>
        </footer>
      </form>
    </dialog.Dialog>
  }
}

// The staff's description and the traveler's, side by side.
view Accounts(review: Review, object: Thing) {
  live written = descriptions_of(object, review.missing)

  <dl class="accounts">
    <div><dt>"Staff wrote (keep it secret)"</dt><dd>{object.detail}</dd></div>
    <div>
      <dt>"{review.traveler} wrote"</dt>
      for line in @written { <dd>{line.detail}</dd> }
      if @written.is_empty() {
        <dd class="muted">"Nothing about it. Ask them to describe it."</dd>
      }
    </div>
  </dl>
}
