import server/scenarios { anonymous, kill, start }
import /src/farm { controller, crew, planner, power_table, with_server }

with scenarios

test "a turbine is created once, and is still there after a crash" {
  with_server(() => {
    expect planner().put("/turbines/T1", power_table).status() == 201
    kill()
    start([])
    expect planner().put("/turbines/T1", power_table).status() == 200
  })
}

test "only a planner uploads a power table" {
  with_server(() => {
    expect anonymous().put("/turbines/T1", power_table).status() == 401
    expect crew().put("/turbines/T1", power_table).status() == 403
    expect controller().put("/turbines/T1", power_table).status() == 403
  })
}

test "a power table that makes no sense is refused" {
  with_server(() => {
    for points in [
      `[]`,
      `[{"wind":3,"kw":0}]`,
      `[{"wind":5,"kw":9},{"wind":3,"kw":0}]`,
      `[{"wind":3,"kw":0},{"wind":3,"kw":9}]`,
      `[{"wind":3,"kw":-1},{"wind":5,"kw":9}]`,
    ] {
      expect planner().put("/turbines/T1", "\{\"power_table\":{points}}").status() == 400
    }
  })
}

test "anyone with a token can read the turbines" {
  with_server(() => {
    for id in ["T2", "T1"] { _ = planner().put("/turbines/{id}", power_table) }
    expect crew().get("/turbines").json_at("turbines") == `["T1","T2"]`
    expect crew().get("/turbines/T1").json_at("power_table.1") == `{"wind":20.00,"kw":2000.000}`
    expect crew().get("/turbines/T3").status() == 404
    expect anonymous().get("/turbines").status() == 401
  })
}
