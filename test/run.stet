// Runs the built server at its largest sizes: a design of 200 targets, and a sampler that works
// through 1,000 cartridges with the longest labels. Then it kills the server, and checks the data.
// Last, it takes the sampler through a quarantine, accepts a short sample, and sends it reports
// that don't fit the record.
import exec
import json { Json }
import settings
import web

const token = "a-scientist-token-for-this-test"

data Target { tide: Text, salinity_from: Int, salinity_below: Int, needed: Int }
data Design { targets: List<Target>, volume_ml: Int, samples_per_blank: Int, rest_minutes: Int }
data Study is Json { name: Text, design: Design }
data Registered is Json { key: Text }
data Report { order: Int, volume_ml: Int, cartridge: Text }
data CheckIn is Json { tide: Text, salinity: Int, remaining: List<Text>, report: Report? }
data Instruction { action: Text, order: Int = 0, purpose: Text = "", cartridge: Text = "" }
data Answer is Json { next: Instruction }
data Tally { counted: Int, contaminated: Int, struck: Int }
data Cell { samples: Tally }
data Coverage is Json { uncovered: List<Cell> }
data Reload { reason: Text, bring: Int }
data Reloads is Json { reloads: List<Reload> }
data UnreadBlank { order: Int, would_release: Bool }
data UnreadBlanks is Json { blanks: List<UnreadBlank> }
data Shown is Json { ready: List<Text>, missing: List<Text> }
data Volumes is Json { filtered_ml: Int, reported_ml: Int }

// Starts the server, and waits until it says that it's ready.
fn start() -> exec.Child {
  program = settings.program("PROGRAM") else panic("PROGRAM isn't set")
  options = exec.Start {
    output: :pipe,
    overrides: exec.any_environment(),
    settings: [
      exec.EnvVar { name: "SCIENTIST_TOKENS", value: "ann:a-scientist-token-for-this-test" },
      exec.EnvVar { name: "TECHNICIAN_TOKENS", value: "tom:a-technician-token-for-this-test" },
    ],
  }

  :started(server) = exec.start(program, options) else panic("the server didn't start")
  if Exec.stream(server, :output)?.next() is none { panic("the server didn't start") }
  server
}

fn largest_study() -> Study {
  var targets = List<Target>()
  for tide in ["low", "flood", "high", "ebb"] {
    for from in 0..50 {
      targets.push(Target { tide, salinity_from: from, salinity_below: from + 1, needed: 100_000 })
    }
  }

  Study {
    name: "eels",
    design: Design { targets, volume_ml: 1000, samples_per_blank: 9, rest_minutes: 0 },
  }
}

// Carries out orders until there are no more, and returns the last.
fn spend_all(sampler: web.Client, take remaining: List<Text>) -> Instruction {
  var latest: Instruction? = none
  loop {
    report =
      latest.map(done => Report { order: done.order, volume_ml: 1000, cartridge: done.cartridge })
    check_in = CheckIn {
      tide: "ebb",
      salinity: remaining.size % 50,
      remaining: copy remaining,
      report,
    }

    next = sampler.post_json<Answer>("/samplers/pier/check-ins", json.encode(check_in)).next
    if next.action != "run" { return latest else panic("nothing was ordered") }
    remaining.remove(remaining.find(next.cartridge) else panic("a cartridge was ordered twice"))
    latest = next
  }
}

// Fills the sampler with cartridges whose numbers start at `first`, and returns their labels.
fn fill(staff: web.Client, first: Int) -> List<Text> {
  labels = List.filled_by(1000, at => (first + at).zero_pad(64))
  load = json.object().put("cartridges", labels).finish()
  _ = staff.request("/samplers/pier/cartridges", web.Request { method: "PUT", body: :json(load) })
  labels
}

// The sampler is empty, and its last blank has failed.
fn check_quarantine(staff: web.Client, sampler: web.Client) {
  listed = staff.get_json<Reloads>("/reloads").reloads
  if listed != [Reload { reason: "needs_cleaning", bring: 1000 }] {
    panic("nobody is sent to clean the sampler")
  }

  _ = staff.request("/samplers/pier/cleanings", web.Request { method: "POST" })
  if staff.get_json<Reloads>("/reloads").reloads != [Reload { reason: "out", bring: 1000 }] {
    panic("the reload list is wrong")
  }

  last = spend_all(sampler, fill(staff, 1000))
  if last.order != 1001 or last.purpose != "opening_blank" {
    panic("it didn't stop at its opening blank")
  }

  unread = staff.get_json<UnreadBlanks>("/studies/eels/unread-blanks").blanks
  if unread.size != 99 or unread[0] != UnreadBlank { order: 1001, would_release: true } {
    panic("the unread blanks are wrong")
  }
}

// The sampler's opening blank is unread, and 450 samples count.
fn check_acceptance(staff: web.Client, sampler: web.Client) {
  _ = staff.request("/cartridges/{1000.zero_pad(64)}/verdict", web.Request {
    method: "PUT",
    body: :json(`{"verdict":"clean"}`),
  })

  check_in = CheckIn { tide: "ebb", salinity: 2, remaining: fill(staff, 2000), report: none }
  sample = sampler.post_json<Answer>("/samplers/pier/check-ins", json.encode(check_in)).next
  _ = staff.request("/samplers/pier/orders/{sample.order}/volume", web.Request {
    method: "PUT",
    body: :json(`{"volume_ml":999}`),
  })

  _ = staff.request("/cartridges/{sample.cartridge}/acceptance", web.Request { method: "PUT" })
  cells = staff.get_json<Coverage>("/studies/eels/coverage").uncovered
  if cells.sum(cell => cell.samples.counted) != 451 { panic("an accepted sample doesn't count") }
}

// Order 1 ran in full. Half of each list is misread, and one report has the wrong cartridge.
fn check_odd_reports(staff: web.Client, sampler: web.Client) {
  labels = fill(staff, 3000)
  remaining = labels[..500] + labels[500..].map(label => "X{label.repeat(6)}")
  first = 0.zero_pad(64)
  for cartridge in [labels[0], first] {
    report = Report { order: 1, volume_ml: 1_000_000, cartridge }
    check_in = CheckIn { tide: "ebb", salinity: 99, remaining: copy remaining, report }
    _ = sampler.post_json<Answer>("/samplers/pier/check-ins", json.encode(check_in))
  }

  shown = staff.get_json<Shown>("/samplers/pier")
  if shown.ready != labels[1..500] or shown.missing.size != 501 {
    panic("the wrong cartridges are ready")
  }

  volumes = staff.get_json<Volumes>("/cartridges/{first}")
  if volumes != Volumes { filtered_ml: 1000, reported_ml: 1_000_000 } {
    panic("the contradiction isn't shown")
  }
}

fn main() {
  url = settings.url("URL") else panic("URL isn't set")
  var server = start()
  staff = web.Client { site: web.site(url), auth: web.bearer_from_secret(token, url) }
  _ = staff.post("/studies", :json(json.encode(largest_study())))
  key = staff.post_json<Registered>(
    "/samplers",
    `{"name":"pier","study":"eels","capacity":1000}`,
  ).key
  labels = fill(staff, 0)

  sampler = web.Client { site: web.site(url), auth: web.bearer_from_secret(key, url) }
  last = spend_all(sampler, labels)
  if last.order != 1000 or last.purpose != "closing_blank" {
    panic("it didn't end with its closing blank")
  }

  // Every tenth order was a blank. With the 500th clean, the last one's failure spoils half.
  for (label, verdict) in [(labels[499], "clean"), (labels[999], "failed")] {
    body = json.object().put("verdict", verdict).finish()
    _ = staff.request("/cartridges/{label}/verdict", web.Request {
      method: "PUT",
      body: :json(body),
    })
  }

  _ = staff.request("/cartridges/{labels[0]}/strike", web.Request { method: "PUT" })
  _ = exec.stop(server, :kill, 0s)
  server = start()
  struck = staff.get_json<Coverage>("/studies/eels/coverage").uncovered
  if struck.sum(cell => cell.samples.struck) != 1 { panic("the strike was lost") }
  if struck.sum(cell => cell.samples.counted) != 449 { panic("a struck sample counts") }

  _ = staff.request("/cartridges/{labels[0]}/strike", web.Request { method: "DELETE" })
  cells = staff.get_json<Coverage>("/studies/eels/coverage").uncovered
  if cells.sum(cell => cell.samples.counted) != 450 { panic("the wrong samples count") }
  if cells.sum(cell => cell.samples.contaminated) != 450 {
    panic("the wrong samples are contaminated")
  }

  check_quarantine(staff, sampler)
  check_acceptance(staff, sampler)
  check_odd_reports(staff, sampler)
  _ = staff.get("/samplers/pier/orders?limit=1000")
  if exec.stop(server, :term, 10s) is not :exited(0) { panic("the server didn't stop cleanly") }
}
