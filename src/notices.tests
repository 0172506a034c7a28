import calls { Seen }
import random
import server/saved_state
import server/scenarios {
  Checkpoint, checkpoint, kill, last_as_reply, PeerResponse, set_peer, start, stored_rows,
  TestClient, wait,
}
import ./account { joined }
import ./conversation
import ./desk { WalkIn }
import ./helpers { claim_for, clerk_at_noon, file_claim, hired, log_tray, report, verify_call }
import ./main { play }
import ./samples { black_phone, cracked_phone }
import ./review
import ./verifying

with scenarios

// Trays 1 and 2 each have a phone, and so do Ann's claim, 1001, and Bo's, 1002.
fn clerk_with_two_claims() -> TestClient {
  cy = clerk_at_noon()
  for name in ["ann", "bo"] {
    _ = log_tray(cy, "10:00", [cracked_phone])
    _ = claim_for(joined(name), [cracked_phone])
  }

  cy
}

// What each mail about a claim said, in the order that the relay took them. After a crash one may
// come twice running, which counts as once.
fn news_of(since: Checkpoint, number: Int) -> List<News> {
  var taken = List<News>(), last_id = ""
  for it in since.outgoing_calls("MAIL") {
    news = News.all.first_where(news => it.header("subject") == "Claim {number}: {news.subject}")
      else continue
    if it.header("message-id") != last_id { taken.push(news) }
    last_id = it.header("message-id")
  }

  taken
}

// The relay answers the mail about verifying tray 1 with `code`, and takes all the rest.
fn verify_and_undo(clerk: TestClient, code: Int) {
  set_peer("smtp", :status(code))
  clerk.send(verify_call(clerk, 1001, 1, 1))
  wait(1s)
  set_peer("smtp", :ok)
  clerk.send(Server.verifying.undo(1001, 1, 1))
}

test "a traveler is mailed at each piece of news, and the mail doesn't describe anything" {
  play(() => {
    cy = hired("cy", :clerk)
    (tray, number) = (
      log_tray(cy, "07:10", [cracked_phone]),
      file_claim(joined("ann"), "07:00", "07:30", [cracked_phone]),
    )
    steps = [
      (verify_call(cy, number, tray, 1), "We have something of yours"),
      (Server.verifying.undo(number, tray, 1), "Please check your claim"),
      (Server.conversation.write_to_traveler(number, "Is it Cracked?"), "has written to you"),
      (Server.desk.close(number, Seen.of(:searching)), "has been closed"),
    ]

    for step in steps {
      since = checkpoint()
      cy.send(step.0)
      wait(20s)
      sent = since.outgoing_calls("MAIL ann@example.com")
      body = last_as_reply(sent).body
      expect sent.size == 1 and body.contains(step.1) and not body.contains("Cracked")
      expect body.contains("https://app.example/claims/1001")
    }
  })
}

test "a desk claim is never mailed about, even if its contact has an account" {
  play(() => {
    (cy, ann, since) = (clerk_at_noon(), joined("ann"), checkpoint())
    tray = log_tray(cy, "10:00", [cracked_phone])
    at_desk = cy.send(Server.desk.take_claim(WalkIn {
      traveler: "Ann",
      contact: "ann@example.com",
      report: report("09:50", "10:10", [black_phone]),
    }))

    cy.send(verify_call(cy, at_desk, tray, 1))
    cy.send(Server.verifying.undo(at_desk, tray, 1))
    cy.send(Server.desk.close(at_desk, Seen.of(:searching)))
    cy.send(verify_call(cy, claim_for(ann, [black_phone]), tray, 1))
    wait(1m)
    kill()
    start([])
    wait(1h)
    expect since.outgoing_calls("MAIL").map(it => it.header("subject"))
      == ["Claim 1002: We have something of yours"]
    expect stored_rows("held_news").is_empty()
  })
}

test "a mail that's put off holds up the next about its claim, and no other traveler's" {
  restarts = each(false, true)
  play(() => {
    (cy, since) = (clerk_with_two_claims(), checkpoint())
    verify_and_undo(cy, 451)
    cy.send(verify_call(cy, 1002, 2, 1))
    wait(1s)
    expect news_of(since, 1002) == [:found]

    if restarts {
      kill()
      start([])
    }

    wait(9m)
    expect news_of(since, 1001) == [:found, :not_found]
  })
}

test "a mail that's refused for good holds nothing up" {
  play(() => {
    (cy, since) = (clerk_with_two_claims(), checkpoint())
    verify_and_undo(cy, 550)
    wait(1s)
    expect news_of(since, 1001) == [:not_found]
    wait(1h)
    expect news_of(since, 1001) == [:not_found]
  })
}

test "news that's held is tried as soon as the mail before it has been refused for good" {
  play(() => {
    (cy, since) = (clerk_with_two_claims(), checkpoint())
    verify_and_undo(cy, 451)
    expect stored_rows("held_news").size == 1
    set_peer("smtp", :status(550))
    wait(301s)
    expect since.log_lines().count(it => it.contains("gave up on a mail about claim 1001")) == 2
    expect stored_rows("held_news").is_empty()
  })
}

test "news that's held goes once the mail before it has failed for three days" {
  set_time_limit(2m)
  failure: PeerResponse = each(:status(451), :down, :stall)
  play(() => {
    (cy, since) = (clerk_with_two_claims(), checkpoint())
    set_peer("smtp", failure)
    cy.send(verify_call(cy, 1001, 1, 1))
    cy.send(Server.verifying.undo(1001, 1, 1))
    wait(80h)
    mended = checkpoint()
    set_peer("smtp", :ok)
    wait(1h)
    expect news_of(mended, 1001) == [:not_found]
    expect since.was_logged("gave up on a mail about claim 1001")
  })
}

test "however many travelers' mails are put off, another's goes at once" {
  play(() => {
    (cy, since) = (clerk_with_two_claims(), checkpoint())
    others = List.filled_by(20, i => claim_for(joined("other-{i}"), [cracked_phone]))
    set_peer("smtp", :status(451))
    for number in others + others {
      cy.send(Server.conversation.write_to_traveler(number, "Hello"))
    }

    wait(1s)
    set_peer("smtp", :ok)
    cy.send(verify_call(cy, 1002, 2, 1))
    wait(1s)
    expect news_of(since, 1002) == [:found]
  })
}

test "a claim's mails keep their order if the server or its disk fails as they go" {
  set_time_limit(2m)
  play(() => {
    (cy, since) = (clerk_with_two_claims(), checkpoint())
    verify_and_undo(cy, 451)
    cy.send(Server.conversation.write_to_traveler(1001, "Sorry"))
    wait(290s)
    simulate(() => wait(20s))
    wait(1h)
    expect news_of(since, 1001) == [:found, :not_found, :message]
  })
}

test "the mail that an earlier release left waiting is held in order behind its claim's job" {
  var db = State {}, tx = saved_state.fake_tx("", Moment.epoch())
  db.names.put("ann", "Ann")
  first = Notice { to: "ann@example.com", claim_number: 1001, news: :message }
  Notices {}.add(edit tx, job_owner(1001), first)
  for news in [News.found, :not_found] { Notices {}.add(edit tx, "ann", Notice { ..first, news }) }

  line_up_earlier_jobs(edit db, edit tx)
  expect (db.held_news.get(1001) else []) == [:found, :not_found]
  expect Notices {}.count_for(tx, "ann") == 0
}

// Does something to a claim that its traveler is mailed about.
fn make_news(clerk: TestClient, number: Int, edit rng: random.Rng) -> News {
  (stage, tray) = (clerk.send(Server.review.one(number, 0)).stage, number - 1000)
  match rng.below(4) {
    0 => {
      clerk.send(Server.conversation.write_to_traveler(number, "Hello"))
      :message
    }
    1 => {
      clerk.send(Server.desk.close(number, Seen.of(stage)))
      clerk.send(Server.desk.reopen(number))
      :closed
    }
    _ if stage is :ready => {
      clerk.send(Server.verifying.undo(number, tray, 1))
      :not_found
    }
    else => {
      clerk.send(verify_call(clerk, number, tray, 1))
      :found
    }
  }
}

const relay_moods: List<PeerResponse> = [:ok, :ok, :status(451), :status(421), :down, :slow(5s)]

test "all of a claim's news is mailed in order, whatever delays and crashes there are" (seed: u32) {
  set_time_limit(2m)
  play(() => {
    (cy, since) = (clerk_with_two_claims(), checkpoint())
    var rng = random.new(seed), made = List<(Int, News)>()
    for _ in 0..30 {
      match rng.below(8) {
        0 | 1 => set_peer("smtp", relay_moods[rng.below(relay_moods.size)], optional: true)
        2 => wait(if rng.below(2) == 0 { 2s } else { 3m })
        3 => {
          kill()
          start([])
        }
        else => {
          number = 1001 + rng.below(2)
          made.push((number, make_news(cy, number, edit rng)))
        }
      }
    }

    set_peer("smtp", :ok, optional: true)
    wait(1h)
    for number in [1001, 1002] {
      expect news_of(since, number) == made.filter(it => it.0 == number).map(it => it.1)
    }
  })
}
