// Steps for the tests that run the real server on a simulated network, disk and clock.
import json
import server/scenarios { Reply, TestClient, as_user }
import ./main

const curator_token = "a-curators-long-token"

pub fn with_server(scene: fn()) {
  scenarios.run(main.main, settings: ["CURATOR_TOKENS=marit:{curator_token}"], scene)
}

pub fn curator() -> TestClient {
  as_user("marit").with_header("authorization", "Bearer {curator_token}")
}

pub fn agent_with_key(site: Str, reply: Reply) -> TestClient {
  as_user(site).with_header("authorization", "Bearer {reply.text_at("key")}")
}

// Adds a site, and returns its agent.
pub fn new_site(name: Str, daily_bytes: Int = 1_000_000, daily_files: Int = 1000) -> TestClient {
  agent_with_key(name, post_site(name, daily_bytes, daily_files))
}

pub fn post_site(name: Str, daily_bytes: Int = 1_000_000, daily_files: Int = 1000) -> Reply {
  body =
    json.object().put("name", name).put("daily_bytes", daily_bytes).put("daily_files", daily_files)
  curator().post("/sites", body.finish())
}
