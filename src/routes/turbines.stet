// The routes for turbines and their power tables.
import error
import json { Json }
import server/http { Request, Response, SignedIn }
import server/verbs { Verbs }
import /src/access { Planner }
import /src/power { PowerTable }
import /src/state { database, Turbine }

pub fn add_routes(edit router: http.Router<Text>) {
  router.read("GET /turbines", list)
  router.read("GET /turbines/:id", show)
  router.write("PUT /turbines/:id", save)
}

type TurbineId = Text where 1 <= it.size <= 64

data NewTurbine is Json { power_table: PowerTable }
data TurbineReply is Json { id: Text, power_table: PowerTable }
data TurbinesReply is Json { turbines: List<Text> }

fn list(_: SignedIn<Text>, request: Request) -> TurbinesReply {
  TurbinesReply { turbines: database.read(request, state => state.turbines.all().keys()) }
}

fn show(_: SignedIn<Text>, id: TurbineId) -> TurbineReply {
  turbine = error.found(database.state().turbines.get(id))
  TurbineReply { id, power_table: turbine.power_table }
}

fn save(planner: Planner, request: Request, id: TurbineId, new: NewTurbine) -> Response {
  database.write(request, planner.caller, (state, _) => {
    status: u16 = if state.turbines.has(id) { 200 } else { 201 }
    state.turbines.put(id, Turbine { power_table: new.power_table })
    http.json_of(status, TurbineReply { id, power_table: new.power_table })
  })
}
