// Where a clerk takes a claim from someone at the counter or on the phone, or corrects one.
import editing { Draft }
import router
import ../../src/airport
import ../../src/desk { WalkIn }
import ../../src/review
import ./layout { Field, Shell }
import ./report_fields { CorrectReportForm, ReportFields }

view WalkInScreen() at "/desk/new" in Shell {
  live time_now = await Server.airport.time_now()
  var draft = Draft<WalkIn>.blank().preset((edit new) => new.report.period.date.set(@time_now.date))

  <title>"Take a claim"</title>
  <hgroup>
    <h1>"Take a claim"</h1>
    <p>"For someone at the counter or on the phone. They don't need an account."</p>
  </hgroup>
  <form
    class="card long-form"
    edits={edit @draft}
    key={1}
    on.submit={
      number = await Server.desk.take_claim(form)
      router.replace("/desk/{number}")
    }
  >
    <div class="fields">
      <Field label="Their name" autocomplete="off" value={edit @draft.traveler} required/>
      <Field label="Phone or email (optional)" autocomplete="off" value={edit @draft.contact}/>
    </div>
    <ReportFields report={edit @draft.report}/>
    <footer><button class="primary">"Find trays"</button></footer>
  </form>
}

view CorrectWalkInScreen(number: Int) at "/desk/{number}/edit" in Shell {
  live review = await Server.review.one(number, 0)

  <CorrectReportForm
    number={number}
    report={@review.report}
    back="/desk/{number}"
    on.save={await Server.desk.correct(number, value)}
  />
}
