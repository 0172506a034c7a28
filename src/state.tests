// These tests break each rule on purpose. The mutations never do, so nothing else would notice if a
// rule were weakened or removed.
import ./helpers { clock_time, numbered, report, thing }

fn sample_tray() -> Tray {
  objects = numbered([thing(:phone, :black, "Cracked"), thing(:belt, :brown)])
  Tray { lane: 1, found: clock_time("08:00"), shelf: "", objects, officer_id: "olu" }
}

fn put_tray(edit current: State, number: Int, tray: Tray) {
  current.trays.put(number, Private(desk_owner, tray))
}

fn sample_claim() -> Claim {
  lines = [thing(:phone, :black), thing(:belt, :brown)]
  Claim {
    traveler: "Ann",
    contact: "",
    report: report("07:30", "08:00", lines),
    filed: clock_time("09:00"),
  }
}

fn put_claim(edit current: State, number: Int, owner: Str) {
  current.claims.put(number, Private(owner, sample_claim()))
}

fn sample_state() -> State {
  var sample = State {}
  put_tray(edit sample, 1, sample_tray())
  put_claim(edit sample, 1001, "ann")
  sample
}

fn is_allowed(user_id: Str, role: Role, make_edit: fn(edit State)) -> Bool {
  before = sample_state()
  var after = copy before, tx = saved_state.fake_tx(user_id, Moment.epoch(), role.rank())
  make_edit(edit after)
  saved_state.run_rules(before, after, edit tx)
  tx.broken_rule is none
}

test "only an admin can set up the airport" {
  expect is_allowed("admin", :admin, current => { current.airport.name = "Tiree" })
  expect not is_allowed("cy", :clerk, current => { current.airport.name = "Tiree" })
}

test "only an admin can set someone else's name" {
  expect is_allowed("ann", :traveler, current => current.names.put("ann", "Ann"))
  expect not is_allowed("cy", :clerk, current => current.names.put("ann", "Ann"))
  expect is_allowed("admin", :admin, current => current.names.put("ann", "Ann"))
}

test "only staff can log or change a tray" {
  expect is_allowed("olu", :officer, current => put_tray(edit current, 2, sample_tray()))
  expect not is_allowed("ann", :traveler, current => put_tray(edit current, 2, sample_tray()))
  expect not is_allowed("ann", :traveler, current => current.trays.remove(1))
}

test "only its traveler can file or change a claim" {
  expect is_allowed("bo", :traveler, current => put_claim(edit current, 1003, "bo"))
  expect not is_allowed("bo", :traveler, current => put_claim(edit current, 1003, "ann"))
  expect not is_allowed("bo", :traveler, current => put_claim(edit current, 1001, "bo"))
  expect not is_allowed("ann", :traveler, current => current.claims.remove(1001))
}
