// These tests break each rule on purpose. The mutations never do, so nothing else would notice if a
// rule were weakened or removed.
import ./helpers { clock_time, numbered, report, thing }

fn sample_tray() -> Tray {
  objects = numbered([thing(:phone, :black, "Cracked"), thing(:belt, :brown)])
  Tray { lane: 1, found: clock_time("08:00"), shelf: "", objects, officer_id: "olu" }
}

fn put_tray(edit current: State, number: Int, tray: Tray) {
  current.trays.put(number, Private(desk_owner, tray))
}

fn sample_claim() -> Claim {
  lines = [thing(:phone, :black), thing(:belt, :brown)]
  Claim {
    traveler: "Ann",
    contact: "",
    report: report("07:30", "08:00", lines),
    filed: clock_time("09:00"),
  }
}

fn put_claim(edit current: State, number: Int, owner: Str) {
  current.claims.put(number, Private(owner, sample_claim()))
}

fn put_verification(
  edit current: State,
  claim_number: Int,
  tray_number: Int,
  object_id: Int,
  matched: [Look] = [],
) {
  verification = Verification {
    object_id,
    method: :described,
    clerk_id: "cy",
    at: clock_time("09:00"),
    matched,
  }

  current.verifications.put((claim_number, tray_number), verification)
}

// Releases a tray's phone, which is object 1, or else its belt.
fn put_release(edit current: State, claim_number: Int, key: (Int, Int), line_id: Int?) {
  object = if key.1 == 1 { thing(:phone, :black) } else { thing(:belt, :brown) }
  current.releases.put(key, Release {
    claim_number,
    line_id,
    kind: object.kind,
    color: object.color,
    clerk_id: "cy",
    at: clock_time("09:00"),
  })
}

// Ann's claim is 1001 and Bo's is 1002. Tray 1's phone is verified as Ann's. Tray 2 is like tray 1,
// and tray 3 was found too early for either claim. Tray 5 is verified for both, each by a belt,
// and Ann has hers.
fn sample_state() -> State {
  var sample = State {}
  sample.airport.time_zone = "Australia/Sydney"
  put_tray(edit sample, 1, sample_tray())
  put_tray(edit sample, 2, sample_tray())
  put_tray(edit sample, 3, Tray { ..sample_tray(), found: clock_time("07:29") })
  put_claim(edit sample, 1001, "ann")
  put_claim(edit sample, 1002, "bo")
  put_verification(edit sample, 1001, 1, 1)
  objects = numbered([
    thing(:phone, :black, "Cracked"), thing(:belt, :brown, "Studs"), thing(:belt, :brown, "Long"),
  ])
  put_tray(edit sample, 5, Tray { ..sample_tray(), objects })
  put_verification(edit sample, 1001, 5, 2)
  put_verification(edit sample, 1002, 5, 3)
  put_release(edit sample, 1001, (5, 2), none)
  put_claim(edit sample, 1004, "di")
  sample
}

fn is_allowed(user_id: Str, role: Role, make_edit: fn(edit State)) -> Bool {
  broken_rule(sample_state(), user_id, role, make_edit) is none
}

fn broken_rule(before: State, user_id: Str, role: Role, make_edit: fn(edit State)) -> Text? {
  var after = copy before, tx = saved_state.fake_tx(user_id, Moment.epoch(), role.rank())
  make_edit(edit after)
  saved_state.run_rules(before, after, edit tx)
  (tx.broken_rule?.text()).map(line => copy Str(line))
}

test "only an admin can set up the airport" {
  expect is_allowed("admin", :admin, current => { current.airport.name = "Tiree" })
  expect not is_allowed("cy", :clerk, current => { current.airport.name = "Tiree" })
}

test "an airport that an earlier release saved has a time zone if it had been set up" {
  expect Airport.upgrade(AirportV1 {}) == Airport {}
  expect Airport.upgrade(AirportV1 { name: "Tiree" }) == Airport { name: "Tiree", time_zone: "UTC" }
  expect Airport.upgrade(AirportV1 { directions: "Gate 2" })
    == Airport { time_zone: "UTC", directions: "Gate 2" }
  expect Airport.upgrade(AirportV1 { time_zone: "Asia/Tokyo" })
    == Airport { time_zone: "Asia/Tokyo" }
}

// The store reads a field that wasn't saved as its default, and `stet check` keeps that from
// changing.
test "an airport that an earlier release saved keeps things for 30 days" {
  expect Airport {}.holding_days == 30
  expect Airport.upgrade(AirportV1 { name: "Tiree" }).holding_days == 30
}

test "only an admin can set someone else's name" {
  expect is_allowed("ann", :traveler, current => current.names.put("ann", "Ann"))
  expect not is_allowed("cy", :clerk, current => current.names.put("ann", "Ann"))
  expect is_allowed("admin", :admin, current => current.names.put("ann", "Ann"))
}

test "only staff can log or change a tray" {
  expect is_allowed("olu", :officer, current => put_tray(edit current, 4, sample_tray()))
  expect not is_allowed("ann", :traveler, current => put_tray(edit current, 4, sample_tray()))
  expect not is_allowed("ann", :traveler, current => current.trays.remove(2))
}

test "no tray is logged until the time zone has been chosen" {
  var before = sample_state()
  before.airport = Airport {}
  expect broken_rule(before, "olu", :officer, current => put_tray(edit current, 4, sample_tray()))
    == "no tray is logged until the time zone has been chosen"

  // One that's already there can be corrected.
  corrected = Tray { ..sample_tray(), lane: 2 }
  expect broken_rule(before, "olu", :officer, current => put_tray(edit current, 2, corrected))
    is none
}

test "only its author words a claim, and only they or a clerk change it" {
  closed = Claim { ..sample_claim(), status: :closed }
  reworded = Claim { ..sample_claim(), report: report("06:00", "08:00", [thing(:hat, :red)]) }
  expect is_allowed("cy", :clerk, current => current.save_claim(1004, closed))
  expect not is_allowed("olu", :officer, current => current.save_claim(1004, closed))
  expect not is_allowed("cy", :clerk, current => current.save_claim(1004, reworded))

  expect is_allowed("cy", :clerk, current => put_claim(edit current, 1003, desk_owner))
  expect not is_allowed("olu", :officer, current => put_claim(edit current, 1003, desk_owner))
  expect is_allowed("bo", :traveler, current => put_claim(edit current, 1003, "bo"))
  expect not is_allowed("bo", :traveler, current => put_claim(edit current, 1003, "ann"))
  expect not is_allowed("bo", :traveler, current => put_claim(edit current, 1001, "bo"))
  expect not is_allowed("ann", :traveler, current => current.claims.remove(1001))
}

test "only a clerk verifies, and never for their own claim" {
  expect not is_allowed("bo", :traveler, current => current.verifications.remove((1001, 1)))
  expect is_allowed("cy", :clerk, current => put_verification(edit current, 1002, 2, 1))
  expect not is_allowed("olu", :officer, current => put_verification(edit current, 1002, 2, 1))
  expect not is_allowed("bo", :admin, current => put_verification(edit current, 1002, 2, 1))
}

test "a clerk can't file a claim of their own and verify it in one change" {
  expect broken_rule(sample_state(), "cy", :clerk, current => {
    put_claim(edit current, 1003, "cy")
    put_verification(edit current, 1003, 2, 1)
  }) == "only a clerk verifies or releases, and never for their own claim"
}

fn put_ruling(
  edit current: State,
  key: (Int, Int),
  covered: List<Look>?,
  shown: List<Sighting>? = some([]),
) {
  current.ruled_out.put(key, Ruling { clerk_id: "cy", covered, shown })
}

test "only a clerk rules a tray out, and never for their own claim" {
  expect not is_allowed("di", :clerk, current => put_ruling(edit current, (1004, 2), some([])))
  expect is_allowed("cy", :clerk, current => put_ruling(edit current, (1004, 2), some([])))
  expect not is_allowed("olu", :officer, current => put_ruling(edit current, (1004, 2), some([])))
}

test "a ruling covers only what its tray accounts for" {
  (phone, belt) = (Look { kind: :phone, color: :black }, Look { kind: :belt, color: :brown })
  var before = sample_state()
  put_release(edit before, 1002, (5, 3), 2)
  put_tray(edit before, 6, Tray {
    ..sample_tray(),
    objects: numbered([thing(:belt, :brown), thing(:belt, :brown)]),
  })

  expect broken_rule(before, "cy", :clerk, current => put_ruling(edit current, (1004, 2), some([
    phone,
    belt,
  ]))) is none

  too_much: List<((Int, Int), List<Look>?)> = [
    ((1004, 2), none),
    ((1004, 6), some([phone])),       // It isn't in the tray.
    ((1004, 6), some([belt, belt])),  // Only one is claimed.
    ((1004, 1), some([phone])),       // It's verified as Ann's.
    ((1002, 2), some([belt])),        // Bo has his.
  ]

  for (key, covered) in too_much {
    expect broken_rule(before, "cy", :clerk, current => put_ruling(edit current, key, covered))
      == "a ruling covers only what its tray accounts for"
  }
}

test "a ruling names the objects that it hides, and they're free" {
  (phone, belt) = (Look { kind: :phone, color: :black }, Look { kind: :belt, color: :brown })
  (first, second) = (Sighting { object_id: 1, look: phone }, Sighting { object_id: 2, look: belt })
  expect is_allowed(
    "cy",
    :clerk,
    current => put_ruling(edit current, (1004, 2), some([]), shown: some([first, second])),
  )

  unseen: List<(Int, List<Sighting>?)> = [
    (2, none),
    (2, some([Sighting { ..first, object_id: 3 }])),  // It isn't in the tray.
    (2, some([Sighting { ..first, look: belt }])),    // It's a phone.
    (1, some([first])),                               // It's verified as Ann's.
    (5, some([second])),                              // Ann has it.
  ]

  for (tray, shown) in unseen {
    expect broken_rule(
      sample_state(),
      "cy",
      :clerk,
      current => put_ruling(edit current, (1004, tray), some([]), shown: shown),
    ) == "a ruling names the objects that it hides, and they're free"
  }
}

test "an account has up to 30 claims, and writes up to 50 messages on each" {
  too_many = each(0, 1)
  expect (too_many == 0) == is_allowed("ann", :traveler, current => {
    for number in 2000..2029 + too_many { put_claim(edit current, number, "ann") }
  })

  note = Note { clerk_id: none, text: "Any news?", at: clock_time("09:00") }
  expect (too_many == 0) == is_allowed("ann", :traveler, current => {
    current.save_claim(1001, Claim { ..sample_claim(), notes: List.filled(50 + too_many, note) })
  })

  expect is_allowed("cy", :clerk, current => {
    for number in 2000..2040 { put_claim(edit current, number, desk_owner) }
  })
}

test "a verified object is distinctive, is still here, and wasn't found too early" {
  (tray, object) = each((2, 2), (2, 9), (3, 1), (9, 1), (5, 2))
  expect broken_rule(sample_state(), "cy", :clerk, current => {
    put_verification(edit current, 1004, tray, object)
  }) == "a verified object is distinctive, is still here, and wasn't found too early"
}

test "a verification lists only what its tray accounts for" {
  (phone, belt) = (Look { kind: :phone, color: :black }, Look { kind: :belt, color: :brown })
  var before = sample_state()
  put_release(edit before, 1002, (5, 3), 2)
  put_tray(edit before, 6, Tray {
    ..sample_tray(),
    objects: numbered([thing(:hat, :red, "A pin"), thing(:belt, :brown), thing(:belt, :brown)]),
  })

  expect broken_rule(before, "cy", :clerk, current => {
    put_verification(edit current, 1004, 2, 1, matched: [phone, belt])
  }) is none

  too_much: List<(Int, Int, List<Look>)> = [
    (1004, 6, [phone]),                             // It isn't in the tray.
    (1004, 6, [belt, belt]),                        // Only one is claimed.
    (1004, 6, [Look { kind: :hat, color: :red }]),  // It's a companion.
    (1004, 5, [belt]),                              // Both have been returned.
    (1002, 2, [belt]),                              // Bo has his.
  ]

  for (number, tray, matched) in too_much {
    expect broken_rule(before, "cy", :clerk, current => {
      put_verification(edit current, number, tray, 1, matched: matched)
    }) == "a verification lists only what its tray accounts for"
  }
}

test "a verified claim isn't reworded" {
  reworded = Claim { ..sample_claim(), report: report("06:00", "08:00", [thing(:hat, :red)]) }
  expect is_allowed("di", :traveler, current => current.save_claim(1004, reworded))
  expect not is_allowed("ann", :traveler, current => current.save_claim(1001, reworded))
}

test "a verified tray keeps its time, and the objects that have an owner" {
  changed = each(
    Tray { ..sample_tray(), found: clock_time("08:01") },
    Tray { ..sample_tray(), objects: numbered([thing(:phone, :black, "Like new")]) },
  )
  expect is_allowed("olu", :officer, current => put_tray(edit current, 2, changed))
  expect not is_allowed("olu", :officer, current => put_tray(edit current, 1, changed))
  expect not is_allowed("olu", :officer, current => current.trays.remove(1))
}

test "a verification stays once something has been released by it" {
  expect is_allowed("cy", :clerk, current => current.verifications.remove((1002, 5)))
  expect not is_allowed("cy", :clerk, current => current.verifications.remove((1001, 5)))
}

test "no object is released to two claims" {
  expect broken_rule(sample_state(), "cy", :admin, current => {
    put_release(edit current, 1002, (5, 3), none)
    put_release(edit current, 1002, (5, 2), none)
  }) == "no object is released to two claims"

  expect not is_allowed("cy", :admin, current => current.releases.remove((5, 2)))
}

test "only a clerk releases, and never to their own claim" {
  expect is_allowed("cy", :clerk, current => put_release(edit current, 1001, (1, 1), 1))
  expect not is_allowed("olu", :officer, current => put_release(edit current, 1001, (1, 1), 1))
  expect not is_allowed("ann", :clerk, current => put_release(edit current, 1001, (1, 1), 1))
}

test "a release is from a verified tray, and not of another's verified object" {
  (number, key) = each((1002, (1, 2)), (1001, (5, 3)))
  expect broken_rule(sample_state(), "cy", :clerk, current => {
    put_release(edit current, number, key, none)
  }) == "a release is from a verified tray, and not of another's verified object"
}

test "nothing is returned ahead of the object that it was verified by" {
  expect broken_rule(sample_state(), "cy", :clerk, current => {
    put_release(edit current, 1001, (1, 2), 2)
  }) == "nothing is returned ahead of the object that it was verified by"

  expect is_allowed("cy", :clerk, current => {
    put_release(edit current, 1001, (1, 2), 2)
    put_release(edit current, 1001, (1, 1), 1)
  })
}

test "a release is of an object in the tray, for a line of its kind or none" {
  expect not is_allowed("cy", :clerk, current => put_release(edit current, 1001, (5, 9), none))
  expect not is_allowed(
    "cy",
    :clerk,
    current => put_release(edit current, 1001, (1, 1), each(2, 9)),
  )
}

test "an object is verified for only one claim" {
  expect is_allowed("cy", :clerk, current => put_verification(edit current, 1004, 2, 1))
  expect broken_rule(sample_state(), "cy", :clerk, current => {
    put_verification(edit current, 1004, 1, 1)
  }) == "an object is verified for only one claim"
}

test "one line is satisfied by only one object" {
  var before = sample_state()
  put_verification(edit before, 1001, 2, 1)
  put_release(edit before, 1001, (1, 1), 1)
  expect broken_rule(before, "cy", :clerk, current => put_release(edit current, 1001, (2, 1), none))
    is none
  expect broken_rule(before, "cy", :clerk, current => put_release(edit current, 1001, (2, 1), 1))
    == "one line is satisfied by only one object"
}

fn set_status(edit current: State, number: Int, status: Status) {
  current.save_claim(number, Claim { ..sample_claim(), status })
}

test "nothing is verified for or released to a claim that's closed or withdrawn" {
  (status, is_release) = (each(Status.closed, :withdrawn), each(true, false))
  (was, becomes) = each((status, status), (status, Status.open), (Status.open, status))
  var before = sample_state()
  before.verifications.remove((1001, 1))
  set_status(edit before, 1001, was)
  expect broken_rule(before, "cy", :clerk, current => {
    set_status(edit current, 1001, becomes)
    if is_release {
      put_release(edit current, 1001, (5, 1), 1)
    } else {
      put_verification(edit current, 1001, 2, 1)
    }
  }) == "nothing is verified for or released to a claim that's closed or withdrawn"
}

test "a completed claim can still be given a companion" {
  var before = sample_state()
  set_status(edit before, 1001, :completed)
  expect broken_rule(before, "cy", :clerk, current => put_release(edit current, 1001, (5, 1), none))
    is none
}

test "ending a claim frees each tray that nothing was collected from" {
  status = each(Status.closed, :withdrawn)
  expect broken_rule(
    sample_state(),
    "cy",
    :clerk,
    current => set_status(edit current, 1001, status),
  ) == "ending a claim frees each tray that nothing was collected from"
  expect is_allowed("cy", :clerk, current => {
    current.verifications.remove((1001, 1))
    set_status(edit current, 1001, status)
  })
}

// Unless it says otherwise, it's the first moment at which the sample's trays are due.
fn put_disposal(
  edit current: State,
  key: (Int, Int),
  destination: Destination = :donated,
  at: Str = "2027-04-01 00:00",
) {
  current.disposals.put(key, Disposal {
    destination,
    reference: "",
    clerk_id: "cy",
    at: clock_time(at),
  })
}

// The sample, after tray 2's phone has been donated.
fn with_disposal() -> State {
  var sample = sample_state()
  put_disposal(edit sample, (2, 1))
  sample
}

test "only a clerk disposes of things, and in their own name" {
  expect is_allowed("cy", :clerk, current => put_disposal(edit current, (3, 1)))
  expect not is_allowed("cy", :officer, current => put_disposal(edit current, (3, 1)))
  expect not is_allowed("di", :clerk, current => put_disposal(edit current, (3, 1)))
}

test "the record of a disposal never changes" {
  expect broken_rule(
    with_disposal(),
    "cy",
    :admin,
    current => put_disposal(edit current, (2, 1), :police),
  ) == "the record of a disposal never changes"
  expect broken_rule(with_disposal(), "cy", :admin, current => current.disposals.remove((2, 1)))
    is not none
}

test "no object is both disposed of, and verified or returned" {
  rule = "no object is both disposed of, and verified or returned"
  var before = with_disposal()
  put_release(edit before, 1001, (5, 1), none)
  put_disposal(edit before, (1, 2))
  for key in [(1, 1), (5, 1)] {
    expect broken_rule(before, "cy", :clerk, current => put_disposal(edit current, key)) == rule
  }

  expect broken_rule(before, "cy", :clerk, current => put_verification(edit current, 1004, 2, 1))
    == rule
  expect broken_rule(before, "cy", :clerk, current => {
    put_release(edit current, 1001, (1, 1), none)
    put_release(edit current, 1001, (1, 2), none)
  }) == rule
}

test "a disposal is of an object in the tray, and to the police if it's an ID or isn't due" {
  var before = sample_state()
  put_tray(edit before, 6, Tray { ..sample_tray(), objects: numbered([thing(:document, :red)]) })
  destination = each(Destination.all)
  tries = [
    ((3, 1), "2027-04-01 00:00", true),
    ((3, 1), "2027-03-31 23:59", destination is :police),
    ((6, 1), "2027-04-01 00:00", destination is :police),
    ((3, 9), "2027-04-01 00:00", false),
    ((9, 1), "2027-04-01 00:00", false),
  ]

  for (key, at, is_fine) in tries {
    broken =
      broken_rule(before, "cy", :clerk, current => put_disposal(edit current, key, destination, at))
    expect (broken is none) == is_fine
  }
}

test "a tray keeps its time, and the objects that have been disposed of" {
  rule = "a tray keeps its time, and the objects that have been disposed of"
  changed = each(
    Tray { ..sample_tray(), found: clock_time("08:01") },
    Tray { ..sample_tray(), objects: numbered([thing(:phone, :black, "Like new")]) },
  )
  expect broken_rule(
    with_disposal(),
    "olu",
    :officer,
    current => put_tray(edit current, 2, changed),
  ) == rule
  expect broken_rule(with_disposal(), "olu", :officer, current => current.trays.remove(2)) == rule

  moved = Tray {
    ..sample_tray(),
    shelf: "C4",
    objects: numbered([thing(:phone, :black, "Cracked")]),
  }

  expect broken_rule(with_disposal(), "olu", :officer, current => put_tray(edit current, 2, moved))
    is none
}
