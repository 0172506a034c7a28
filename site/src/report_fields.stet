// The fields of a claim, and the form that corrects them.
import calls { Edit }
import editing { Draft }
import router
import ../../share/reports { Report }
import ./layout { Field }
import ./things_editor { ThingsEditor }

pub view ReportFields(edit report: Draft<Report>) {
  <hgroup>
    <h2>"When did you go through security?"</h2>
    <p>"Use the airport's local time. If you're unsure, start a little earlier."</p>
  </hgroup>
  <div class="fields">
    <Field label="Date" type="date" value={edit @report.period.date} required/>
    <Field label="No earlier than" type="time" value={edit @report.period.from} required/>
    <Field label="No later than" type="time" value={edit @report.period.until} required/>
    <Field label="Lane (optional)" inputmode="numeric" value={edit @report.lane}/>
  </div>
  <hgroup>
    <h2>"What's missing?"</h2>
    <p>
      "Add everything, even a plain belt. Describe at least one thing in a way that only its owner could."
    </p>
  </hgroup>
  <ThingsEditor things={edit @report.lines} hint="Any sticker, scratch or name?"/>
}

// `back` is the claim's own screen.
pub view CorrectReportForm(number: Int, report: Report, back: Href, on.save: Edit<Report>) {
  var draft = Draft.of(report)

  <title>"Change claim {number}"</title>
  <h1>"Change claim {number}"</h1>
  <form
    class="card long-form"
    edits={edit @draft}
    key={number}
    on.submit={
      await on.save(form)
      router.return_to(back)
    }
  >
    <ReportFields report={edit @draft}/>
    <footer>
      <button type="button" on.click={router.return_to(back)}>"Cancel"</button>
      <button class="primary">"Save"</button>
    </footer>
  </form>
}
