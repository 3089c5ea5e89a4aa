// Runs the built server at its largest sizes: a design of 200 targets, and a sampler that works
// through 1,000 cartridges with the longest labels. Each check has a server and data of its own.
import exec
import io
import json { Json }
import settings
import web

const token = "a-scientist-token-for-this-test"

const capacity = 1000
const full_ml = 1000
const largest_ml = 1_000_000
const bands_per_tide = 50
const samples_per_blank = 9

// What a whole load of cartridges is spent on.
const blanks_per_load = capacity / (samples_per_blank + 1)
const samples_per_load = capacity - blanks_per_load

data Target { tide: Text, salinity_from: Int, salinity_below: Int, needed: Int }
data Design { targets: List<Target>, volume_ml: Int, samples_per_blank: Int, rest_minutes: Int }
data Study is Json { name: Text, design: Design }
data Registered is Json { key: Text }
data Report { order: Int, volume_ml: Int, cartridge: Text }
data CheckIn is Json { tide: Text, salinity: Int, remaining: List<Text>, report: Report? }
data Instruction { action: Text, order: Int = 0, purpose: Text = "", cartridge: Text = "" }
data Answer is Json { next: Instruction }
data Tally { counted: Int, contaminated: Int, struck: Int }
data Cell { samples: Tally }
data Coverage is Json { uncovered: List<Cell> }
data Reload { reason: Text, bring: Int }
data Reloads is Json { reloads: List<Reload> }
data UnreadBlank { order: Int, would_release: Bool }
data UnreadBlanks is Json { blanks: List<UnreadBlank> }
data Shown is Json { ready: List<Text>, missing: List<Text> }
data Volumes is Json { filtered_ml: Int, reported_ml: Int }

// Starts the server on this folder of data, and waits until it says that it's ready.
fn start_server(folder: Literal) -> exec.Child {
  program = settings.program("PROGRAM") else panic("PROGRAM isn't set")
  options = exec.Start {
    output: :pipe,
    overrides: exec.any_environment(),
    settings: [
      exec.EnvVar { name: "DATA", value: "{folder}" },
      exec.EnvVar { name: "SCIENTIST_TOKENS", value: "ann:a-scientist-token-for-this-test" },
      exec.EnvVar { name: "TECHNICIAN_TOKENS", value: "tom:a-technician-token-for-this-test" },
    ],
  }

  :started(server) = exec.start(program, options) else panic("the server didn't start")
  if Exec.stream(server, :output)?.next() is none { panic("the server didn't start") }
  server
}

fn largest_study() -> Study {
  var targets = List<Target>()
  for tide in ["low", "flood", "high", "ebb"] {
    for from in 0..bands_per_tide {
      targets.push(Target { tide, salinity_from: from, salinity_below: from + 1, needed: 100_000 })
    }
  }

  Study {
    name: "eels",
    design: Design { targets, volume_ml: full_ml, samples_per_blank, rest_minutes: 0 },
  }
}

// A running server, with the study "eels" and the sampler "pier".
type Lab {
  folder: Literal,
  server: exec.Child,
  staff: web.Client,
  sampler: web.Client,
  labels_made: Int = 0,
}

fn client_with(key: Str) -> web.Client {
  url = settings.url("URL") else panic("URL isn't set")
  web.Client { site: web.site(url), auth: web.bearer_from_secret(key, url) }
}

// What every check starts from. Pier has spent a whole load, and the server was then killed.
data FirstLoad { key: Text, labels: List<Text> }

const first_folder: Literal = "first-load"

fn spend_first_load() -> FirstLoad {
  (server, staff) = (start_server(first_folder), client_with(token))
  _ = staff.post("/studies", :json(json.encode(largest_study())))
  pier = json.object().put("name", "pier").put("study", "eels").put("capacity", capacity).finish()
  key = staff.post_json<Registered>("/samplers", pier).key

  var lab = Lab { folder: first_folder, server, staff, sampler: client_with(key) }
  labels = lab.fill()
  last = lab.spend_all(labels)
  if last.order != capacity or last.purpose != "closing_blank" {
    panic("it didn't end with its closing blank")
  }

  _ = exec.stop(lab.server, :kill, 0s)
  FirstLoad { key, labels }
}

// Starts a server on a copy of that data, since spending a load takes several seconds.
fn FirstLoad.open_copy(self, folder: Literal) -> Lab {
  io.make_private_folders("{folder}")
  for name in io.list_names("{first_folder}") {
    io.copy_file("{first_folder}/{name}", "{folder}/{name}")
  }

  Lab {
    folder,
    server: start_server(folder),
    staff: client_with(token),
    sampler: client_with(@key),
    labels_made: @labels.size,
  }
}

fn Lab.crash_and_restart(edit self) {
  _ = exec.stop(@server, :kill, 0s)
  @server = start_server(@folder)
}

fn Lab.stop(self) {
  if exec.stop(@server, :term, 10s) is not :exited(0) { panic("the server didn't stop cleanly") }
}

fn Lab.put(self, path: Url, body: Str = `{}`) {
  _ = @staff.request(path, web.Request { method: "PUT", body: :json(body) })
}

fn Lab.judge(self, label: Str, verdict: Str) {
  @put("/cartridges/{label}/verdict", json.object().put("verdict", verdict).finish())
}

// Judges a load's middle blank clean and its last one failed. That spoils the later half of its
// samples, and puts the sampler in quarantine.
fn Lab.spoil_half(self, load: [Text]) {
  @judge(load[capacity / 2 - 1], "clean")
  @judge(load[capacity - 1], "failed")
}

fn Lab.clean(self) {
  _ = @staff.request("/samplers/pier/cleanings", web.Request { method: "POST" })
}

// Fills the sampler with new cartridges, and returns their labels.
fn Lab.fill(edit self) -> List<Text> {
  labels = List.filled_by(capacity, at => (@labels_made + at).zero_pad(64))
  @labels_made += capacity
  @put("/samplers/pier/cartridges", json.object().put("cartridges", labels).finish())
  labels
}

fn Lab.check_in(self, salinity: Int, remaining: [Text], report: Report? = none) -> Instruction {
  sent = CheckIn { tide: "ebb", salinity, remaining: copy remaining, report }
  @sampler.post_json<Answer>("/samplers/pier/check-ins", json.encode(sent)).next
}

// Carries out orders until there are no more, and returns the last.
fn Lab.spend_all(self, take remaining: List<Text>) -> Instruction {
  var latest: Instruction? = none
  loop {
    report = latest.map(done => Report {
      order: done.order,
      volume_ml: full_ml,
      cartridge: done.cartridge,
    })

    next = @check_in(remaining.size % bands_per_tide, remaining, report)
    if next.action != "run" { return latest else panic("nothing was ordered") }
    remaining.remove(remaining.find(next.cartridge) else panic("a cartridge was ordered twice"))
    latest = next
  }
}

// Adds up the figures of all the targets. None of them is ever covered.
fn Lab.totals(self) -> Tally {
  cells = @staff.get_json<Coverage>("/studies/eels/coverage").uncovered
  Tally {
    counted: cells.sum(cell => cell.samples.counted),
    contaminated: cells.sum(cell => cell.samples.contaminated),
    struck: cells.sum(cell => cell.samples.struck),
  }
}

fn Lab.reloads(self) -> List<Reload> { @staff.get_json<Reloads>("/reloads").reloads }

// Orders, verdicts, a strike and the sampler's key all outlast a kill.
fn check_crash(first: FirstLoad) {
  var lab = first.open_copy("crash")
  lab.spoil_half(first.labels)
  lab.put("/cartridges/{first.labels[0]}/strike")
  lab.crash_and_restart()

  half = samples_per_load / 2
  if lab.totals() != Tally { counted: half - 1, contaminated: half, struck: 1 } {
    panic("the wrong samples count after a crash")
  }

  _ = lab.staff.request("/cartridges/{first.labels[0]}/strike", web.Request { method: "DELETE" })
  if lab.totals() != Tally { counted: half, contaminated: half, struck: 0 } {
    panic("a sample that's restored doesn't count")
  }

  if lab.check_in(2, lab.fill()).action != "wait" { panic("the quarantine was lost") }
  lab.stop()
}

// A sampler in quarantine is listed for cleaning, and then runs only its opening blank.
fn check_quarantine(first: FirstLoad) {
  var lab = first.open_copy("quarantine")
  lab.spoil_half(first.labels)
  if lab.reloads() != [Reload { reason: "needs_cleaning", bring: capacity }] {
    panic("nobody is sent to clean the sampler")
  }

  lab.clean()
  if lab.reloads() != [Reload { reason: "out", bring: capacity }] {
    panic("the reload list is wrong")
  }

  opening = lab.spend_all(lab.fill())
  if opening.order != capacity + 1 or opening.purpose != "opening_blank" {
    panic("it didn't stop at its opening blank")
  }

  // Two of the first load's blanks have been judged, and the opening blank hasn't.
  unread = lab.staff.get_json<UnreadBlanks>("/studies/eels/unread-blanks").blanks
  if unread.size != blanks_per_load - 2 + 1
      or unread[0] != UnreadBlank { order: opening.order, would_release: true } {
    panic("the unread blanks are wrong")
  }

  lab.stop()
}

// A short sample that follows a quarantine and a cleaning is accepted, and counts.
fn check_acceptance(first: FirstLoad) {
  var lab = first.open_copy("acceptance")
  lab.spoil_half(first.labels)
  lab.clean()
  opening = lab.spend_all(lab.fill())
  lab.judge(opening.cartridge, "clean")

  sample = lab.check_in(2, lab.fill())
  short = json.object().put("volume_ml", full_ml - 1).finish()
  lab.put("/samplers/pier/orders/{sample.order}/volume", short)
  lab.put("/cartridges/{sample.cartridge}/acceptance")
  if lab.totals().counted != samples_per_load / 2 + 1 { panic("an accepted sample doesn't count") }
  lab.stop()
}

// Half of each list is misread. Order 1 is reported with the wrong cartridge, which sets that one
// aside, and then with the wrong volume.
fn check_odd_reports(first: FirstLoad) {
  var lab = first.open_copy("odd-reports")
  (load, half) = (lab.fill(), capacity / 2)
  remaining = load[..half] + load[half..].map(label => "X{label.repeat(6)}")
  for cartridge in [load[0], first.labels[0]] {
    // This salinity is in no target, so nothing new is ordered.
    _ = lab.check_in(bands_per_tide, remaining, Report {
      order: 1,
      volume_ml: largest_ml,
      cartridge,
    })
  }

  shown = lab.staff.get_json<Shown>("/samplers/pier")
  if shown.ready != load[1..half] or shown.missing != load[..1] + load[half..] {
    panic("the wrong cartridges are free")
  }

  volumes = lab.staff.get_json<Volumes>("/cartridges/{first.labels[0]}")
  if volumes != Volumes { filtered_ml: full_ml, reported_ml: largest_ml } {
    panic("the contradiction isn't shown")
  }

  _ = lab.staff.get("/samplers/pier/orders?limit=1000")
  lab.stop()
}

fn main() {
  first = spend_first_load()
  check_crash(first)
  check_quarantine(first)
  check_acceptance(first)
  check_odd_reports(first)
}
