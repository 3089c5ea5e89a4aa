// What the scenes share: the laboratory's people, the requests that they often send, and ways to
// read the replies.
import json
import server/scenarios { Reply, TestClient, as_user }

pub const staff_settings: [Str] = [
  "SCIENTIST_TOKENS=ann:[REDACTED]",
  "TECHNICIAN_TOKENS=tom:[REDACTED]",
]

pub fn scientist() -> TestClient {
  as_user("ann").with_header("authorization", "Bearer [REDACTED]")
}

pub fn technician() -> TestClient {
  as_user("tom").with_header("authorization", "Bearer [REDACTED]")
}

pub fn target(tide: Str, from: Int, below: Int, needed: Int) -> Text {
  "\{\"tide\":\"{tide}\",\"salinity_from\":{from},\"salinity_below\":{below},\"needed\":{needed}}"
}

// A design for samples of a liter.
pub fn design_of(targets: [Text], samples_per_blank: Int = 100, rest_minutes: Int = 0) -> Text {
  """
    \{"targets": [{targets.join(",")}], "volume_ml": 1000,
      "samples_per_blank": {samples_per_blank}, "rest_minutes": {rest_minutes}}
    """
}

pub fn study_of(name: Str, design: Str) -> Text { "\{\"name\":\"{name}\",\"design\":{design}}" }

pub fn add_study(name: Str, design: Str) {
  expect scientist().post("/studies", study_of(name, design)).status() == 201
}

pub fn register(name: Str, study: Str, capacity: Int) -> Reply {
  body = json.object().put("name", name).put("study", study).put("capacity", capacity).finish()
  technician().post("/samplers", body)
}

// Returns a client with the sampler's key that's in this reply.
pub fn with_key(name: Str, reply: Reply) -> TestClient {
  as_user(name).with_header("authorization", "Bearer {reply.text_at("key")}")
}

pub fn load(sampler: Str, labels: [Str]) -> Reply {
  technician()
    .put("/samplers/{sampler}/cartridges", json.object().put("cartridges", labels).finish())
}

pub fn close(sampler: Str) {
  expect technician().post("/samplers/{sampler}/close", "").status() == 200
}

pub fn clean(sampler: Str) -> Reply { technician().post("/samplers/{sampler}/cleanings", "") }

pub fn confirm_by_hand(sampler: Str, order: Int, volume_ml: Int) -> Reply {
  body = json.object().put("volume_ml", volume_ml).finish()
  technician().put("/samplers/{sampler}/orders/{order}/volume", body)
}

// A sampler in the field. It lists `remaining` at each check-in.
pub data Device { name: Text, client: TestClient, remaining: List<Text> }

// Registers a sampler, and fills it with cartridges NAME1, NAME2 and so on.
pub fn deploy(name: Str, cartridges: Int, study: Str = "eels") -> Device {
  client = with_key(name, register(name, study, cartridges))
  remaining = List.filled_by(cartridges, at => "{name}{at + 1}")
  expect load(name, remaining.map(label => label[..])).status() == 200
  Device { name, client, remaining }
}

// Registers a sampler that holds 12 cartridges, and has none yet.
pub fn empty_sampler(name: Str) -> Device {
  Device { name, client: with_key(name, register(name, "eels", 12)), remaining: [] }
}

pub fn Device.reload(edit self, labels: [Str]) -> Reply {
  reply = load(@name, labels)
  expect reply.status() == 200
  @remaining = labels.map(label => Text(label))
  reply
}

pub fn Device.check_in(
  self,
  report: (Int, Int)? = none,
  tide: Str? = "ebb",
  salinity: Int? = 2,
  naming: Str? = none,  // the cartridge that the report names
) -> Reply {
  @check_in_with(json.object().put("tide", tide).put("salinity", salinity), report, naming)
}

// Checks in on the ebb, with this JSON as its salinity.
pub fn Device.check_in_at(self, salinity: Str, report: (Int, Int)? = none) -> Reply {
  @check_in_with(json.object().put("tide", "ebb").raw("salinity", salinity), report)
}

pub fn Device.check_in_with(
  self,
  take readings: json.Writer,
  report: (Int, Int)? = none,
  naming: Str? = none,
) -> Reply {
  var body = readings.put("remaining", @remaining)
  if report is some((order, volume_ml)) {
    var sent = json.object().put("order", order).put("volume_ml", volume_ml)
    if naming is some(label) { sent = sent.put("cartridge", label) }
    body = body.object("report", sent)
  }

  @client.post("/samplers/{@name}/check-ins", body.finish())
}

// Stops listing this cartridge, and checks in with a report of this run on it.
pub fn Device.report(
  edit self,
  order: Int,
  label: Str,
  volume_ml: Int,
  tide: Str = "ebb",
  names_cartridge: Bool = true,
) -> Reply {
  @remaining.retain(own => own != label)
  @check_in((order, volume_ml), tide, naming: if names_cartridge { label } else { none })
}

// Carries out the order in this reply, and reports it by its number alone.
pub fn Device.run(edit self, reply: Reply, volume_ml: Int = 1000, tide: Str = "ebb") -> Reply {
  cartridge = reply.text_at("next.cartridge")
  expect @remaining.has(cartridge)
  @report(reply.int_at("next.order"), cartridge, volume_ml, tide, names_cartridge: false)
}

// Gives back each order at once, as a sampler does whose carousel has jammed. It stops at 100.
pub fn Device.jam(self) -> Text {
  var reply = @check_in()
  for _ in 0..100 {
    if reply.text_at("next.action") != "run" { break }
    reply = @check_in((reply.int_at("next.order"), 0))
  }

  told(reply)
}

// Puts a check-in's reply in a few words, such as "1 sample pier1" or "wait no_gap".
pub fn told(reply: Reply) -> Text {
  match reply.text_at("next.action") {
    "run" => "{reply.int_at("next.order")} {reply.text_at("next.purpose")} {reply.text_at("next.cartridge")}"
    "confirm" => "confirm {reply.int_at("next.order")}"
    else => "wait {reply.text_at("next.reason")}"
  }
}

pub fn judge(cartridge: Str, verdict: Str) -> Reply {
  scientist().put("/cartridges/{cartridge}/verdict", json.object().put("verdict", verdict).finish())
}

pub fn accept(cartridge: Str) -> Reply { scientist().put("/cartridges/{cartridge}/acceptance", "") }

pub fn strike(cartridge: Str) -> Reply { scientist().put("/cartridges/{cartridge}/strike", "") }

pub fn restore(cartridge: Str) -> Reply { scientist().delete("/cartridges/{cartridge}/strike") }

// Returns the error in a reply that has to be a 409.
pub fn conflict_of(reply: Reply) -> Text {
  expect reply.status() == 409
  reply.text_at("error")
}

// Returns one field of what staff see of a sampler, as JSON.
pub fn shown_of(sampler: Str, field: Str) -> Text {
  technician().get("/samplers/{sampler}").json_at(field)
}

// Returns a figure of the first uncovered target in the study "eels", which has to have one.
pub fn uncovered_figure(name: Str) -> Int {
  scientist().get("/studies/eels/coverage").int_at("uncovered.0.samples.{name}")
}

// Puts each row of the reload list in a few words, such as "pier out 11".
pub fn reload_list() -> List<Text> {
  reply = technician().get("/reloads")
  List.filled_by(reply.int_at("reloads.size"), at => {
    row = "reloads.{at}"
    "{reply.text_at("{row}.sampler")} {reply.text_at("{row}.reason")} {reply.int_at("{row}.bring")}"
  })
}
