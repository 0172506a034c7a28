import server/scenarios { Checkpoint, checkpoint, kill, set_peer, start, TestClient, wait }
import ./helpers { claim_for, hired, log_tray, thing, verify_call }
import ./main { play }
import ./verifying

with scenarios

const phone = thing(:phone, :black, "Cracked corner")

// Trays 1 and 2 each have a phone, and so do Ann's claim, 1001, and Bo's, 1002.
fn clerk_with_two_claims() -> TestClient {
  wait(2h)
  cy = hired("cy", :clerk)
  for name in ["ann", "bo"] {
    _ = log_tray(cy, "10:00", [phone])
    _ = claim_for(name, [phone])
  }

  cy
}

// What each mail about a claim said, in the order that the relay took them.
fn news_of(since: Checkpoint, number: Int) -> List<News> {
  subjects = since.outgoing_calls("MAIL").map(it => it.header("subject"))
  subjects.filter_map(it => News.all.first_where(news => it == "Claim {number}: {news.subject}"))
}

// The relay answers the mail about verifying tray 1 with `code`, and takes all the rest.
fn verify_and_undo(clerk: TestClient, code: Int) {
  set_peer("smtp", :status(code))
  clerk.send(verify_call(clerk, 1001, 1, 1))
  wait(1s)
  set_peer("smtp", :ok)
  clerk.send(Server.verifying.undo(1001, 1, 1))
}

test "a mail that's put off holds up the next about its claim, and no other traveler's" {
  restarts = each(false, true)
  play(() => {
    (cy, since) = (clerk_with_two_claims(), checkpoint())
    verify_and_undo(cy, 451)
    cy.send(verify_call(cy, 1002, 2, 1))
    wait(1s)
    expect news_of(since, 1002) == [:found]

    if restarts {
      kill()
      start([])
    }

    wait(9m)
    expect news_of(since, 1001) == [:found, :not_found]
  })
}

test "a mail that's refused for good holds nothing up" {
  play(() => {
    (cy, since) = (clerk_with_two_claims(), checkpoint())
    verify_and_undo(cy, 550)
    wait(1s)
    expect news_of(since, 1001) == [:not_found]
    wait(1h)
    expect news_of(since, 1001) == [:not_found]
  })
}
