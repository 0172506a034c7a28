// These tests break each rule on purpose. The mutations never do, so nothing else would notice if a
// rule were weakened or removed.
import ./helpers { clock_time, numbered, thing }

fn sample_tray() -> Tray {
  objects = numbered([thing(:phone, :black, "Cracked"), thing(:belt, :brown)])
  Tray { lane: 1, found: clock_time("08:00"), shelf: "", objects, officer_id: "olu" }
}

fn put_tray(edit current: State, number: Int, tray: Tray) {
  current.trays.put(number, Private(desk_owner, tray))
}

fn sample_state() -> State {
  var sample = State {}
  put_tray(edit sample, 1, sample_tray())
  sample
}

fn is_allowed(user_id: Str, role: Role, make_edit: fn(edit State)) -> Bool {
  before = sample_state()
  var after = copy before, tx = saved_state.fake_tx(user_id, Moment.epoch(), role.rank())
  make_edit(edit after)
  saved_state.run_rules(before, after, edit tx)
  tx.broken_rule is none
}

test "only an admin can set up the airport" {
  expect is_allowed("admin", :admin, current => { current.airport.name = "Tiree" })
  expect not is_allowed("cy", :clerk, current => { current.airport.name = "Tiree" })
}

test "only an admin can set someone else's name" {
  expect is_allowed("ann", :traveler, current => current.names.put("ann", "Ann"))
  expect not is_allowed("cy", :clerk, current => current.names.put("ann", "Ann"))
  expect is_allowed("admin", :admin, current => current.names.put("ann", "Ann"))
}

test "only staff can log or change a tray" {
  expect is_allowed("olu", :officer, current => put_tray(edit current, 2, sample_tray()))
  expect not is_allowed("ann", :traveler, current => put_tray(edit current, 2, sample_tray()))
  expect not is_allowed("ann", :traveler, current => current.trays.remove(1))
}
