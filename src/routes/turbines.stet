// The routes for turbines and their power tables.
import error
import json { Json }
import server/http { Request, Response, SignedIn }
import server/verbs { Verbs }
import /src/access { Planner }
import /src/hours { Stamp }
import /src/power { PowerTable }
import /src/state { State, Turbine, database }

pub fn add_routes(edit router: http.Router<Text>) {
  router.read("GET /turbines", list)
  router.read("GET /turbines/:id", show)
  router.write("PUT /turbines/:id", save)
}

pub type TurbineId = Text where 1 <= it.size <= 64

data NewTurbine is Json { power_table: PowerTable }
data TurbinesReply is Json { turbines: List<Text>, broken: List<Text> }

pub data BreakdownReply { since: Stamp, repair: Text? }
pub data TurbineReply { id: Text, power_table: PowerTable, breakdown: BreakdownReply? }
pub TurbineReply is Json

fn list(_: SignedIn<Text>, request: Request) -> TurbinesReply {
  database.read(request, state => TurbinesReply {
    turbines: state.turbines.all().keys(),
    broken: state.broken_turbines(),
  })
}

pub fn turbine_reply(state: State, id: Str) -> TurbineReply {
  turbine = error.found(state.turbines.get(id))
  breakdown = state.open_breakdown(id)
    .map(((_, open)) => BreakdownReply { since: Stamp(open.since), repair: state.repair_of(id) })
  TurbineReply { id, power_table: turbine.power_table, breakdown }
}

fn show(_: SignedIn<Text>, id: TurbineId) -> TurbineReply { turbine_reply(database.state(), id) }

fn save(planner: Planner, request: Request, id: TurbineId, new: NewTurbine) -> Response {
  database.write(request, planner.caller, (state, _) => {
    status: u16 = if state.turbines.has(id) { 200 } else { 201 }
    state.turbines.put(id, Turbine { power_table: new.power_table })
    http.json_of(status, turbine_reply(state, id))
  })
}
