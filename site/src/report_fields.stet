// The fields of a claim.
import editing { Draft }
import ../../share/reports { Report }
import ./layout { Field }
import ./things_editor { ThingsEditor }

pub view ReportFields(edit report: Draft<Report>) {
  <hgroup>
    <h2>"When did you go through security?"</h2>
    <p>"Use the airport's local time. If you're unsure, start a little earlier."</p>
  </hgroup>
  <div class="fields">
    <Field label="Date" type="date" value={edit @report.period.date} required/>
    <Field label="No earlier than" type="time" value={edit @report.period.from} required/>
    <Field label="No later than" type="time" value={edit @report.period.until} required/>
    <Field label="Lane (optional)" inputmode="numeric" value={edit @report.lane}/>
  </div>
  <hgroup>
    <h2>"What's missing?"</h2>
    <p>
      "Add everything, even a plain belt. Describe at least one thing in a way that only its owner could."
    </p>
  </hgroup>
  <ThingsEditor things={edit @report.lines} hint="Any sticker, scratch or name?"/>
}
