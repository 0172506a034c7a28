// Where a traveler files a claim, or corrects one.
import editing { Draft }
import router
import ../../share/reports { Report }
import ../../src/airport
import ../../src/claims
import ./layout { Shell }
import ./report_fields { CorrectReportForm, ReportFields }

view NewClaimScreen() at "/claims/new" in Shell {
  live time_now = await Server.airport.time_now()
  var draft = Draft<Report>.blank().preset((edit new) => new.period.date.set(@time_now.date))

  <title>"Report missing things"</title>
  <h1>"Report missing things"</h1>
  <form
    class="card long-form"
    edits={edit @draft}
    key={1}
    on.submit={
      number = await Server.claims.file(form)
      router.replace("/claims/{number}")
    }
  >
    <ReportFields report={edit @draft}/>
    <footer><button class="primary">"Send claim"</button></footer>
  </form>
}

view CorrectClaimScreen(number: Int) at "/claims/{number}/edit" in Shell {
  live own = await Server.claims.one(number)

  <CorrectReportForm
    number={number}
    report={@own.report}
    back="/claims/{number}"
    on.save={await Server.claims.correct(number, value)}
  />
}
