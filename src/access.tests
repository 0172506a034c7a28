import server/access_test { Customer }
import server/scenarios { anonymous }
import server/two_worlds
import ./account { joined, signed_in }
import ./helpers { file_claim, log_tray, release_call, thing, verify_call }
import ./main { play }
import ./people { invited }
import ./airport

// This fails if a user can see or change what's another's, or use what's only for staff. It finds
// each export by itself. What the app is meant to share is listed here.
test "each route keeps users apart" with scenarios {
  set_time_limit(5m)
  access_test.run(play, set_up_users, [
    :shared("/_calls/account/join"),
    :shared("/_calls/reset/*"),
    :shared_reply("/_calls/airport/about"),
  ])
}

// The test above lets a `:shared` route send anything. This one plays a scene twice, changing only
// a secret, and fails if any route then sends an outsider something different.
test "only an admin can tell what someone's email address is" with scenarios {
  set_time_limit(5m)
  two_worlds.run(play, worlds => {
    (admin, (bo, _)) = (signed_in("admin"), invited("bo"))
    _ = worlds.secretly_either(
      owner: admin,
      outsiders: [bo, anonymous()],
      () => admin.post_call(Server.people.invite("Ann", "ann@example.com", :traveler)),
      () => admin.post_call(Server.people.invite("Ann", "amy@example.com", :traveler)),
    )
  })
}

// What a role may use is listed after `except`, so that a route that's added later is refused too.
const refused_to_travelers =
  "/_calls/* except /_calls/claims/* /_calls/conversation/write_to_desk {for_everyone}"

const refused_to_officers =
  "/_calls/* except /_calls/trays/* /_calls/tray_list/* /_calls/airport/time_zones {for_everyone}"

const refused_to_clerks = "/_calls/people/* /_calls/airport/set_up"
const for_everyone = """
  /_calls/account/* /_calls/reset/* /_calls/session /_calls/sign_out /_calls/airport/about
  /_calls/airport/is_set_up /_calls/airport/time_now /_calls/claims/mine
  """

// This is called for each of two users, on one server. If the test can't make an export work, it
// prints a line to add here, and a release waits for that.
fn set_up_users(name: Str) -> Customer {
  (user, signed_out, admin) = (joined(name), joined("old-{name}"), signed_in("admin"))
  expect signed_out.post("/_calls/sign_out", "").status() == 204
  ((officer, _), (clerk, _)) =
    (invited("officer-{name}", :officer), invited("clerk-{name}", :clerk))
  (leaver, leaver_id) = invited("left-{name}", :clerk)
  airport = admin.send(Server.airport.about())
  _ = admin.send(Server.airport.set_up(calls.Edit.of(airport, airport)))
  tray = log_tray(officer, "08:00", [thing(:phone, :black, "{name}'s crack"), thing(:belt, :red)])
  number = file_claim(user, "07:30", "08:00", [thing(:phone, :black, "{name}'s sticker")])
  clerk.send(verify_call(clerk, number, tray, 1))
  clerk.send(release_call(clerk, number, tray, [(2, none)]))
  Customer {
    people: [user],
    staff: [copy admin, copy clerk],  // They may see every user's data.
    staff_only: [refused_to_travelers],
    refused: [
      (signed_out, "/_calls/account/me"),
      (officer, refused_to_officers),
      (clerk, refused_to_clerks),
    ],
    leavers: [(leaver, admin.new_call(Server.people.set_disabled(leaver_id, true)))],
  }
}
