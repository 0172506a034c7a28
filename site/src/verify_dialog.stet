// Where a clerk records how a traveler showed that an object is theirs.
import calls
import widgets/dialog
import ../../share/reports { Method }
import ../../src/comparing { Comparison }
import ../../src/review { Review }
import ../../src/verifying { Evidence }

pub view VerifyButton(review: Review, tray_number: Int, comparison: Comparison) {
  live object = comparison.object
  live decision = calls.deciding_on(Evidence { report: review.report, object: @object })
  var is_open = false

  <button
    class="small"
    aria-label="Verify {@object.name()} in tray {tray_number}"
    on.click={@is_open = true}
  >
    "Verify"
  </button>
  if @is_open {
    <dialog.Dialog aria-label="Verify an object" on.close={@is_open = false}>
      <form
        on.submit={await Server.verifying.verify(review.number, tray_number, @decision.seen, form)}
      >
        <h2>"Is it theirs? {@object.name()}, tray {tray_number}"</h2>
        <Accounts traveler={review.traveler} comparison={comparison}/>
        <fieldset>
          <legend>"How did they show it?"</legend>
          for method in Method.all {
            <label>
              <input type="radio" name="method" value={method.name} required/> {method.label}
            </label>
          }
        </fieldset>
        <footer>
          <button type="button" on.click={@is_open = false}>"Cancel"</button>
          <button class="primary">"It's theirs"</button>
        </footer>
      </form>
    </dialog.Dialog>
  }
}

// The staff's description and the traveler's, side by side.
view Accounts(traveler: Str, comparison: Comparison) {
  <dl class="accounts">
    <div><dt>"Staff wrote (keep it secret)"</dt><dd>{comparison.object.detail}</dd></div>
    <div>
      <dt>"{traveler} wrote"</dt>
      if comparison.line is some(line) and line.is_distinctive() {
        <dd>{line.detail}</dd>
      } else {
        <dd class="muted">"Nothing about it. Ask them to describe it."</dd>
      }
    </div>
  </dl>
}
