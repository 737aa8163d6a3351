// The routes for turbines and their power tables.
import json { Json }
import server/http { Request, Response }
import server/verbs { Verbs }
import /src/access { Planner }
import /src/power { PowerTable }
import /src/state { database, Turbine }

pub fn add_routes(edit router: http.Router<Text>) { router.write("PUT /turbines/:id", save) }

type TurbineId = Text where 1 <= it.size <= 64

data NewTurbine is Json { power_table: PowerTable }
data TurbineReply is Json { id: Text, power_table: PowerTable }

fn save(planner: Planner, request: Request, id: TurbineId, new: NewTurbine) -> Response {
  database.write(request, planner.caller, (state, _) => {
    status: u16 = if state.turbines.has(id) { 200 } else { 201 }
    state.turbines.put(id, Turbine { power_table: new.power_table })
    http.json_of(status, TurbineReply { id, power_table: new.power_table })
  })
}
