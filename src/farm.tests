// What the scenes share. They run the real server on a simulated network, disk and clock, which
// starts on Monday 2027-03-01 just after 10:00 in Madrid.
import server/scenarios { TestClient, as_user }
import ./main

fn token(name: Str) -> Text { "{name}-0123456789abcdef" }

pub fn with_server(scene: fn()) {
  settings = [
    "CREW_TOKENS=norte:{token("norte")},sur:{token("sur")}",
    "PLANNER_TOKENS=pilar:{token("pilar")}",
    "CONTROLLER_TOKENS=carmen:{token("carmen")}",
  ]

  scenarios.run(main.main, settings: settings, scene)
}

fn client(name: Str) -> TestClient {
  as_user(name).with_header("authorization", "Bearer {token(name)}")
}

pub fn crew(name: Str = "norte") -> TestClient { client(name) }
pub fn planner() -> TestClient { client("pilar") }
pub fn controller() -> TestClient { client("carmen") }

// Up to 20 m/s, this generates 100 kW for each m/s.
pub const power_table = `{"power_table":[{"wind":0,"kw":0},{"wind":20,"kw":2000}]}`
