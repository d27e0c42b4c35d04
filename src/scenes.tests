// Helpers for tests that run the real server on a simulated network, disk and clock.
import json
import server/scenarios { Reply, TestClient, as_user }
import ./main

const planner_token = "a-planner-token-for-tests"

pub fn with_server(scene: fn()) {
  scenarios.run(main.main, settings: ["PLANNER_TOKENS=pat:{planner_token}"], scene)
}

pub fn planner() -> TestClient {
  as_user("pat").with_header("authorization", "Bearer {planner_token}")
}

// A time so many hours after 2027-03-01T09:00:00Z, which is just before a scene begins.
pub fn hour(count: Int) -> Moment { Moment.from_seconds(1_803_891_600) + 1h * count }

pub fn put_voyage(id: Str, arrives_at: Moment) -> Reply {
  voyage = json.object().put("vessel", "Cape Flora").put("port", "USPHL")
  planner().put("/voyages/{id}", voyage.put("arrives_at", arrives_at).finish())
}
