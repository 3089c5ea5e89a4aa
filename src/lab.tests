// What the scenes share: the laboratory's people, and the requests that they often send.
import json
import server/scenarios { Reply, TestClient, as_user }

pub const staff_settings: [Str] = [
  "SCIENTIST_TOKENS=ann:[REDACTED]",
  "TECHNICIAN_TOKENS=tom:[REDACTED]",
]

pub fn scientist() -> TestClient {
  as_user("ann").with_header("authorization", "Bearer [REDACTED]")
}

pub fn technician() -> TestClient {
  as_user("tom").with_header("authorization", "Bearer [REDACTED]")
}

pub fn target(tide: Str, from: Int, below: Int, needed: Int) -> Text {
  "\{\"tide\":\"{tide}\",\"salinity_from\":{from},\"salinity_below\":{below},\"needed\":{needed}}"
}

// A design for samples of a liter.
pub fn design_of(targets: [Text], samples_per_blank: Int = 100, rest_minutes: Int = 0) -> Text {
  """
    \{"targets": [{targets.join(",")}], "volume_ml": 1000,
      "samples_per_blank": {samples_per_blank}, "rest_minutes": {rest_minutes}}
    """
}

pub fn study_of(name: Str, design: Str) -> Text { "\{\"name\":\"{name}\",\"design\":{design}}" }

pub fn add_study(name: Str, design: Str) {
  expect scientist().post("/studies", study_of(name, design)).status() == 201
}

pub fn register(name: Str, study: Str, capacity: Int) -> Reply {
  body = json.object().put("name", name).put("study", study).put("capacity", capacity).finish()
  technician().post("/samplers", body)
}

// Returns a client with the sampler's key that's in this reply.
pub fn with_key(name: Str, reply: Reply) -> TestClient {
  as_user(name).with_header("authorization", "Bearer {reply.text_at("key")}")
}

pub fn load(sampler: Str, labels: [Str]) -> Reply {
  technician()
    .put("/samplers/{sampler}/cartridges", json.object().put("cartridges", labels).finish())
}
