// Plays a random field season against the server, with lost replies, clogs, vanished cartridges and
// late verdicts. It keeps its own log of what happened, and checks the spec's rules against that.
// It calls none of the service's code.
import sim
import server/scenarios { kill, start, wait }
import ./lab { Device, scientist, technician }

const needed = 4
const capacity = 6

// The first three each fall in one target, and the last in none.
const waters: [(Str, Int)] = [("ebb", 4), ("ebb", 5), ("flood", 4), ("low", 4)]

data Entry {
  number: Int,
  cartridge: Text,
  is_blank: Bool,
  water: Int,
  ordered_at: Moment,
  volume_ml: Int? = none,  // what really went through it, if it ran
  is_reported: Bool = false,
  verdict: Text = "",
}

fn Entry.is_full_sample(self) -> Bool { not @is_blank and @is_reported and @volume_ml == 1000 }

data Site { device: Device, log: List<Entry> = [], is_closed: Bool = false }

fn Site.is_between_clean_and_failed(self, at: Int) -> Bool {
  any failed in at + 1..@log.size {
    @log[failed].verdict == "failed" and @log[at..failed].all(entry => entry.verdict != "clean")
  }
}

data Season { sites: List<Site>, spent: Set<Text> = Set(), labels_made: Int = 0 }

fn Season.counted(self, water: Int) -> Int {
  var total = 0
  for site in @sites {
    for at, entry in site.log {
      if entry.water == water
          and entry.is_full_sample()
          and not site.is_between_clean_and_failed(at) {
        total += 1
      }
    }
  }

  total
}

fn Season.has_gap(self, water: Int) -> Bool {
  now = Clock.now()
  on_order = @sites.sum(site => site.log.count(entry => {
    entry.water == water
      and not entry.is_blank
      and not entry.is_reported
      and now < entry.ordered_at + 12h
  }))

  water < 3 and @counted(water) + on_order < needed
}

// Checks in with whatever there is to report. `must_report` is for an order that never arrived.
fn Season.check_in(edit self, at: Int, water: Int, must_report: Bool = false) {
  var report: (Int, Int)? = none
  if edit @sites[at].log.last() is some(open) and (must_report or open.volume_ml is not none) {
    report = (open.number, open.volume_ml else 0)
    open.is_reported = true
  }

  reply = @sites[at].device.check_in(report, waters[water].0, waters[water].1)
  match reply.text_at("next.action") {
    "run" => {
      number = reply.int_at("next.order")
      if number > @sites[at].log.size {
        @note_order(at, Entry {
          number,
          cartridge: reply.text_at("next.cartridge"),
          is_blank: reply.text_at("next.purpose").ends_with("blank"),
          water,
          ordered_at: Clock.now(),
        })
      }

      expect @sites[at].log[number - 1].cartridge == reply.text_at("next.cartridge")
      if Sim.below(4) > 0 { @run(at, number, water) }  // Otherwise the reply is lost.
    }
    "confirm" => {
      expect not must_report
      @check_in(at, water, must_report: true)
    }
    else => @check_idle(at, water)
  }
}

fn Season.note_order(edit self, at: Int, take entry: Entry) {
  expect @sites[at].log.all(earlier => earlier.is_reported)
  if not entry.is_blank { expect @has_gap(entry.water) and not @sites[at].is_closed }
  @sites[at].log.push(entry)
}

fn Season.run(edit self, at: Int, number: Int, water: Int) {
  edit site = @sites[at]
  edit entry = site.log[number - 1]
  expect site.device.remaining.has(entry.cartridge) and not @spent.has(entry.cartridge)
  @spent.add(entry.cartridge)
  site.device.remaining.retain(label => label != entry.cartridge)
  entry.volume_ml = [1000, 1000, 1000, 1000, 999, 0][Sim.below(6)]
  if not entry.is_blank {
    expect entry.water == water and not site.device.remaining.is_empty()
  }
}

// A sampler may not idle in a gap that it could fill, or end without its blank.
fn Season.check_idle(self, at: Int, water: Int) {
  site = @sites[at]
  left = site.device.remaining.size
  expect site.is_closed or left < 2 or not @has_gap(water)
  if left == 1 or (site.is_closed and left > 0) {
    expect site.log.last_where(entry => entry.volume_ml == 1000)?.is_blank != false
  }
}

fn Season.judge(edit self, at: Int) {
  for edit entry in @sites[at].log {
    if entry.is_blank and entry.is_reported and entry.volume_ml == 1000 and Sim.below(2) == 0 {
      entry.verdict = ["clean", "failed"][Sim.below(2)]
      expect lab.judge(entry.cartridge, entry.verdict).status() == 204
    }
  }
}

fn Season.reload(edit self, at: Int) {
  edit site = @sites[at]
  while site.device.remaining.size < capacity {
    @labels_made += 1
    site.device.remaining.push("new{@labels_made}")
  }

  expect lab.load(site.device.name, site.device.remaining.map(label => label[..])).status() == 200
  site.is_closed = false
}

fn Season.check_coverage(self) {
  reply = scientist().get("/studies/eels/coverage")
  counts = [0, 1, 2].map(water => @counted(water))
  for (part, is_covered) in [("uncovered", false), ("covered", true)] {
    shown =
      List.filled_by(reply.int_at("{part}.size"), at => reply.int_at("{part}.{at}.samples.counted"))
    expect shown == counts.filter(count => (count >= needed) == is_covered)
  }
}

pub fn play(steps: Int) {
  targets = [
    lab.target("ebb", 0, 5, needed),
    lab.target("ebb", 5, 9, needed),
    lab.target("flood", 0, 5, needed),
  ]
  lab.add_study("eels", lab.design_of(targets, samples_per_blank: 2))
  var season = Season {
    sites: ["pier", "buoy"].map(name => Site { device: lab.deploy(name, capacity) }),
  }

  for _ in 0..steps {
    at = Sim.below(2)
    match Sim.below(40) {
      0..=3 => season.judge(at)
      4..=6 => season.reload(at)
      7 => {
        _ = technician().post("/samplers/{season.sites[at].device.name}/close", "")
        season.sites[at].is_closed = true
      }
      8 => _ = season.sites[at].device.remaining.pop()
      9 => wait(7h)
      10 => {
        kill()
        start([])
      }
      else => season.check_in(at, Sim.below(4))
    }

    season.check_coverage()
  }
}
