// These tests break each rule in `State.rules` on purpose, since the routes never do.
import ./power { Point }

fn is_allowed(before: State, role: Role, make_edit: fn(edit State)) -> Bool {
  var after = copy before, tx = saved_state.fake_tx("someone", Moment.epoch(), role: role.number)
  make_edit(edit after)
  saved_state.run_rules(before, after, edit tx)
  tx.broken_rule is none
}

fn add_turbines(edit state: State, count: Int) {
  power_table: PowerTable = [Point { wind: 3, kw: 0 }, Point { wind: 13, kw: 1000 }]
  for number in 0..count { state.turbines.put("T{number}", Turbine { power_table }) }
}

test "only a planner changes a power table or the forecast" {
  role = each(Role.all)
  expect is_allowed(State {}, role, state => add_turbines(edit state, 1)) == (role is :planner)
  expect is_allowed(State {}, role, state => state.winds.put(1, 5)) == (role is :planner)
}

test "the farm has at most 500 turbines" {
  expect is_allowed(State {}, :planner, state => add_turbines(edit state, 500))
  expect not is_allowed(State {}, :planner, state => add_turbines(edit state, 501))
}
