import calls { Edit, Seen }
import server/access_test { Customer }
import server/scenarios { anonymous, TestClient }
import server/two_worlds
import ../share/destinations { Dispatch }
import ../share/ruling_scope { RulingScope }
import ../share/things { Thing }
import ./account { joined, signed_in }
import ./claims
import ./desk { WalkIn }
import ./disposing { Lot }
import ./helpers {
  clock_time, dispose_call, file_claim, hired, log_tray, numbered, release_call, report,
  rule_out_call, thing, verify_call,
}
import ./main { play }
import ./samples { black_phone, blue_passport, cracked_phone, green_hat, red_belt, red_hat }
import ./people { invited }
import ./airport
import ./trays { TrayDetails }
import ./verifying { Evidence }
import ./handover { Pick }
import ./conversation

// This fails if a user can see or change what's another's, or use what's only for staff. It finds
// each export by itself. What the app is meant to share is listed here.
test "each route keeps users apart" with scenarios {
  set_time_limit(5m)
  access_test.run(play, set_up_users, [
    :shared("/_calls/account/join"),
    :shared("/_calls/reset/*"),
    :shared_reply("/_calls/airport/about"),
  ])
}

// The test above lets a `:shared` route send anything. This one plays a scene twice, changing only
// a secret, and fails if any route then sends an outsider something different.
test "only an admin can tell what someone's email address is" with scenarios {
  set_time_limit(5m)
  two_worlds.run(play, worlds => {
    (admin, (bo, _)) = (signed_in("admin"), invited("bo"))
    _ = worlds.secretly_either(
      owner: admin,
      outsiders: [bo, anonymous()],
      () => admin.post_call(Server.people.invite("Ann", "ann@example.com", :traveler)),
      () => admin.post_call(Server.people.invite("Ann", "amy@example.com", :traveler)),
    )

    try_desk_calls([bo, anonymous()], 1001, tray_of([red_hat]))
  })
}

test "a traveler can't tell that a tray exists, even one that matches their claim" with scenarios {
  set_time_limit(5m)
  two_worlds.run(play, worlds => {
    (olu, ann) = (hired("olu", :officer), joined("ann"))
    number = file_claim(ann, "07:00", "07:30", [cracked_phone])
    details = tray_of([cracked_phone, red_hat])
    _ = worlds.secretly(
      owner: olu,
      outsiders: [ann, anonymous()],
      () => olu.post_call(Server.trays.log(details)),
    )
    try_desk_calls([ann, anonymous()], number, details)

    (first, second) =
      (report("07:00", "07:30", [cracked_phone]), report("07:00", "09:00", [red_hat]))
    _ = ann.send(Server.claims.correct(number, Edit.of(first, second)))
    ann.send(
      Server.claims.withdraw(
        file_claim(ann, "06:00", "09:00", [cracked_phone]),
        Seen.of(:searching),
      )
    )
  })
}

test "a traveler can't tell what else is in their verified tray" with scenarios {
  set_time_limit(5m)
  two_worlds.run(play, worlds => {
    (cy, ann) = (hired("cy", :clerk), joined("ann"))
    number = file_claim(ann, "07:00", "07:30", [black_phone, red_belt])
    _ = worlds.secretly_either(
      owner: cy,
      outsiders: [ann],
      () => cy.post_call(Server.trays.log(tray_of([cracked_phone]))),
      () => cy.post_call(Server.trays.log(TrayDetails {
        lane: 2,
        objects: numbered([cracked_phone, red_belt]),
      })),
    )

    cy.send(verify_call(cy, number, 1, 1))
    try_desk_calls([ann], number, tray_of([cracked_phone]))
    cy.send(release_call(cy, number, 1, [(1, 1)]))
  })
}

test "while a tray is waiting, its traveler can only tell which of their things it accounts for"
    with scenarios {
  set_time_limit(5m)
  two_worlds.run(play, worlds => {
    (cy, ann) = (hired("cy", :clerk), joined("ann"))
    others = [thing(:phone, :black, "Dented"), red_belt, red_belt, green_hat, thing(:keys, :gold)]
    _ = worlds.secretly_either(
      owner: cy,
      outsiders: [ann],
      () => cy.post_call(Server.trays.log(tray_of([thing(:toy, :pink), cracked_phone, red_belt]))),
      () => cy.post_call(Server.trays.log(TrayDetails {
        ..tray_of([blue_passport] + others),
        shelf: "B2",
      })),
    )

    // A passport that has gone to the police looks just like one that was never found.
    cy.send(dispose_call(cy, 1, [1], :police))
    number = file_claim(ann, "07:00", "07:30", [black_phone, red_belt, red_hat, blue_passport])
    cy.send(verify_call(cy, number, 1, 2))
    expect ann.send(Server.claims.one(number)).waiting.map(it => it.kind) == [:phone, :belt]
    try_desk_calls([ann], number, tray_of([cracked_phone]))
  })
}

type DeskWork = correct | delete | rule_out | verify_for_bo | undo_for_bo | release_to_bo

test "a traveler can't tell what the desk does with a tray that matches their claim"
    with scenarios {
  set_time_limit(10m)
  work = each(DeskWork.all)
  two_worlds.run(play, worlds => {
    (cy, ann) = (hired("cy", :clerk), joined("ann"))
    details = tray_of([cracked_phone, red_hat])
    tray = cy.send(Server.trays.log(details))
    (anns, bos) = (
      file_claim(ann, "07:00", "07:30", [cracked_phone]),
      file_claim(joined("bo"), "07:00", "07:30", [cracked_phone]),
    )
    verifying_for_bo = verify_call(cy, bos, tray, 1)
    ruling_out = rule_out_call(cy, anns, tray)
    if work is :undo_for_bo | :release_to_bo { cy.send(verifying_for_bo) }

    _ = worlds.secretly(owner: cy, outsiders: [ann], () => match work {
      :correct => cy.post_call(Server.trays.correct(tray, Edit.of(details, tray_of([red_hat]))))
      :delete => cy.post_call(Server.trays.delete(tray, Seen.of(details)))
      :rule_out => cy.post_call(ruling_out)
      :verify_for_bo => cy.post_call(verifying_for_bo)
      :undo_for_bo => cy.post_call(Server.verifying.undo(bos, tray, 1))
      :release_to_bo => cy.post_call(release_call(cy, bos, tray, [(1, 1)]))
    })

    try_desk_calls([ann], bos, details)
    (first, second) =
      (report("07:00", "07:30", [cracked_phone]), report("06:00", "09:00", [cracked_phone]))
    _ = ann.send(Server.claims.correct(anns, Edit.of(first, second)))
    ann.send(Server.conversation.write_to_desk(anns, "Is it in tray 1?"))
    ann.send(
      Server.claims.withdraw(
        file_claim(ann, "06:00", "09:00", [cracked_phone]),
        Seen.of(:searching),
      )
    )
  })
}

test "a traveler can't tell that a tray was ruled out, or that it has come back" with scenarios {
  set_time_limit(5m)
  two_worlds.run(play, worlds => {
    (cy, ann) = (hired("cy", :clerk), joined("ann"))
    details = tray_of([cracked_phone, red_hat])
    (tray, number) =
      (cy.send(Server.trays.log(details)), file_claim(ann, "07:00", "07:30", [cracked_phone]))
    ruling_out = rule_out_call(cy, number, tray)
    _ = worlds.secretly(owner: cy, outsiders: [ann], () => cy.post_call(ruling_out))

    (first, second) = (
      report("07:00", "07:30", [cracked_phone]),
      report("07:00", "07:30", [cracked_phone, red_hat]),
    )
    _ = ann.send(Server.claims.correct(number, Edit.of(first, second)))
    try_desk_calls([ann], number, details)
    ann.send(
      Server.claims.withdraw(
        file_claim(ann, "06:00", "09:00", [cracked_phone]),
        Seen.of(:searching),
      )
    )
  })
}

test "a traveler can't tell that what they're missing has been disposed of" with scenarios {
  set_time_limit(5m)
  two_worlds.run(play, worlds => {
    (cy, ann) = (hired("cy", :clerk), joined("ann"))
    details = tray_of([cracked_phone, red_hat])
    (tray, number) =
      (cy.send(Server.trays.log(details)), file_claim(ann, "07:00", "07:30", [cracked_phone]))
    cy.send(rule_out_call(cy, number, tray))
    disposing = dispose_call(cy, tray, [1, 2], :police, "PR-4471")
    _ = worlds.secretly(owner: cy, outsiders: [ann], () => cy.post_call(disposing))

    try_desk_calls([ann], number, details)
    ann.send(
      Server.claims.withdraw(
        file_claim(ann, "06:00", "09:00", [cracked_phone]),
        Seen.of(:searching),
      )
    )
  })
}

fn tray_of(objects: [Thing]) -> TrayDetails {
  TrayDetails { lane: 1, found: clock_time("08:00"), objects: numbered(objects) }
}

// The leak tests can't make up these calls, since their inputs have to agree. Each is what a clerk
// would send if tray 1 were as `guess` says, and its first object were this claim's phone.
fn try_desk_calls(outsiders: [TestClient], claim_number: Int, guess: TrayDetails) {
  object = guess.objects[0]
  evidence = Evidence { report: report("07:00", "07:30", [object]), object }
  scope = RulingScope.of([object], [object])
  (lot, to_police) =
    (Lot { tray_number: 1, objects: guess.objects }, Dispatch { destination: :police })
  for outsider in outsiders {
    replies = [
      outsider.post_call(Server.trays.correct(1, Edit.of(guess, guess))),
      outsider.post_call(Server.verifying.verify(claim_number, 1, Seen.of(evidence), :described)),
      outsider.post_call(Server.verifying.rule_out(claim_number, 1, Seen.of(scope))),
      outsider.post_call(Server.verifying.undo(claim_number, 1, object.id)),
      outsider.post_call(Server.handover.release(claim_number, 1, [Pick { object, line_id: 1 }])),
      outsider.post_call(Server.disposing.dispose(lot, to_police)),
      outsider.post_call(Server.disposing.clear([lot], to_police)),
    ]

    refusal = if outsider.name == anonymous().name { 401 } else { 403 }
    expect replies.all(reply => reply.status() == refusal)
  }
}

// What a role may use is listed after `except`, so that a route that's added later is refused too.
const refused_to_travelers =
  "/_calls/* except /_calls/claims/* /_calls/conversation/write_to_desk {for_everyone}"

const refused_to_officers =
  "/_calls/* except /_calls/trays/* /_calls/tray_list/* /_calls/airport/time_zones {for_everyone}"

const refused_to_clerks = "/_calls/people/* /_calls/airport/set_up"
const for_everyone = """
  /_calls/account/* /_calls/reset/* /_calls/session /_calls/sign_out /_calls/airport/about
  /_calls/airport/is_set_up /_calls/airport/time_now /_calls/claims/mine
  """

// This is called for each of two users, on one server. If the test can't make an export work, it
// prints a line to add here, and a release waits for that.
fn set_up_users(name: Str) -> Customer {
  (user, signed_out, admin) = (joined(name), joined("old-{name}"), signed_in("admin"))
  expect signed_out.post("/_calls/sign_out", "").status() == 204
  ((officer, _), (clerk, _)) =
    (invited("officer-{name}", :officer), invited("clerk-{name}", :clerk))
  (leaver, leaver_id) = invited("left-{name}", :clerk)
  airport = admin.send(Server.airport.about())
  _ = admin.send(Server.airport.set_up(Edit.of(airport, airport)))
  tray = log_tray(officer, "08:00", [thing(:phone, :black, "{name}'s crack"), red_belt])
  hats = numbered([red_hat, red_hat])
  unclaimed = log_tray(officer, "06:00", hats)
  number = file_claim(user, "07:30", "08:00", [thing(:phone, :black, "{name}'s sticker")])
  details = officer.send(Server.trays.one(tray)).details
  _ = officer.send(Server.trays.correct(tray, Edit.of(details, details)))
  clerk.send(rule_out_call(clerk, number, tray))
  clerk.send(Server.verifying.restore(number, tray))
  clerk.send(verify_call(clerk, number, tray, 1))
  clerk.send(Server.verifying.undo(number, tray, 1))
  clerk.send(verify_call(clerk, number, tray, 1))
  clerk.send(release_call(clerk, number, tray, [(1, none), (2, none)]))
  clerk.send(dispose_call(clerk, unclaimed, [1], :police))
  lot = Lot { tray_number: unclaimed, objects: [hats[1]] }
  clerk.send(Server.disposing.clear([lot], Dispatch { destination: :police }))
  walk_in = WalkIn { traveler: "A walk-in", report: report("07:30", "08:00", [red_hat]) }
  unchanged = Edit.of(walk_in.report, walk_in.report)
  _ = clerk.send(Server.desk.correct(clerk.send(Server.desk.take_claim(walk_in)), unchanged))
  Customer {
    people: [user],
    staff: [copy admin, copy clerk],  // They may see every user's data.
    staff_only: [refused_to_travelers],
    refused: [
      (signed_out, "/_calls/account/me"),
      (officer, refused_to_officers),
      (clerk, refused_to_clerks),
    ],
    leavers: [(leaver, admin.new_call(Server.people.set_disabled(leaver_id, true)))],
  }
}
