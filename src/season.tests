// Plays a random field season against the server, with lost replies, clogs, vanished cartridges,
// late verdicts and new designs. It notes what happened in a logbook, and checks the server's
// replies against that.
import json { Json }
import sim
import server/scenarios { Reply, kill, start, wait }
import ./lab { scientist, technician }
import ./logbook { Design, Entry, Logbook, Site, Tally, Target, Water }

const capacity = 8

// The last falls in no target. A design may put the first two in one target, or on either side of
// the bound between two.
const waters: List<Water> = [
  Water { tide: "ebb", salinity: 4 },
  Water { tide: "ebb", salinity: 5 },
  Water { tide: "flood", salinity: 4 },
  Water { tide: "low", salinity: 4 },
]

fn random_design() -> Design {
  bound = 4 + Sim.below(3)
  Design {
    targets: [("ebb", 0, bound), ("ebb", bound, 9), ("flood", 0, 5)].map(((tide, from, below)) => {
      Target {
        tide,
        salinity_from: from,
        salinity_below: below,
        needed: [0, 1, 4, 8][Sim.below(4)],
      }
    }),
    volume_ml: [500, 1000][Sim.below(2)],
    samples_per_blank: 1 + Sim.below(3),
    max_repeats: Sim.below(3),
    rest_minutes: [0, 0, 20, 60][Sim.below(4)],
  }
}

data Season { book: Logbook = Logbook {}, spent: Set<Text> = Set(), labels_made: Int = 0 }

// Puts a check-in's reply as `Logbook.next_for` does.
fn gist(reply: Reply, latest_order: Int) -> Text {
  match reply.text_at("next.action") {
    "run" if reply.int_at("next.order") == latest_order => "again"
    "run" if reply.int_at("next.order") == latest_order + 1 => reply.text_at("next.purpose")
    "confirm" if reply.int_at("next.order") == latest_order => "confirm"
    "wait" => reply.text_at("next.reason")
    else => lab.told(reply)
  }
}

// Checks in with whatever there is to report. `must_report` is for an order that never arrived.
fn Season.check_in(edit self, at: Int, water: Water, must_report: Bool = false) {
  edit site = @book.sites[at]
  number = site.log.size
  var report: (Int, Int)? = none
  if edit site.log.last() is some(open) and (must_report or open.filtered_ml is not none) {
    volume_ml = open.filtered_ml else 0
    report = (number, volume_ml)
    if open.status == :unconfirmed {
      open.status = if site.device.remaining.has(open.cartridge) {
        :skipped
      } else if volume_ml < open.asked_ml {
        :clogged
      } else {
        :full
      }
    }
  }

  site.aboard = site.loaded.filter(label => site.device.remaining.has(label))
  reply = site.device.check_in(report, water.tide, water.salinity)
  expect gist(reply, number) == @book.next_for(@book.sites[at], water)

  match reply.text_at("next.action") {
    "run" => {
      ordered = reply.int_at("next.order")
      if ordered > number {
        @note_order(at, Entry {
          cartridge: reply.text_at("next.cartridge"),
          is_blank: reply.text_at("next.purpose").ends_with("blank"),
          asked_ml: @book.designs[@book.sites[at].study].volume_ml,
          water,
          ordered_at: Clock.now(),
        })
      }

      entry = @book.sites[at].log[ordered - 1]
      expect entry.cartridge == reply.text_at("next.cartridge")
      expect entry.asked_ml == reply.int_at("next.volume_ml")
      if Sim.below(4) > 0 { @run(at, ordered, water) }  // Otherwise the reply is lost.
    }
    "confirm" => {
      expect not must_report
      @check_in(at, water, must_report: true)
    }
    else => @check_idle(at, water)
  }
}

fn Season.note_order(edit self, at: Int, take entry: Entry) {
  site = @book.sites[at]
  expect site.log.all(earlier => earlier.status != :unconfirmed)
  if not entry.is_blank {
    expect @book.room(site.study, entry.water) > 0 and not site.is_closed
  }

  @book.sites[at].log.push(entry)
}

fn Season.run(edit self, at: Int, number: Int, water: Water) {
  design = @book.designs[@book.sites[at].study]
  edit site = @book.sites[at]
  edit entry = site.log[number - 1]
  expect site.device.remaining.has(entry.cartridge) and not @spent.has(entry.cartridge)
  @spent.add(entry.cartridge)
  site.device.remaining.retain(label => label != entry.cartridge)
  full = entry.asked_ml
  entry.filtered_ml = [full, full, full, full + 1, full - 1, 0][Sim.below(6)]
  if not entry.is_blank {
    expect design.target_of(entry.water) == design.target_of(water)
    expect not site.device.remaining.is_empty()
  }
}

// A sampler may not idle in a gap that it could fill, or end without its blank, unless it's too
// soon after its last run. This doesn't rely on `next_for`, which could share a mistake with the
// service.
fn Season.check_idle(self, at: Int, water: Water) {
  site = @book.sites[at]
  rest = 1m * @book.designs[site.study].rest_minutes
  if site.log.any(entry => entry.status != :skipped and Clock.now() < entry.ordered_at + rest) {
    return
  }

  left = site.device.remaining.size
  expect site.is_closed or left < 2 or @book.room(site.study, water) <= 0
  if left == 1 or (site.is_closed and left > 0) {
    expect site.log.last_where(entry => entry.status == :full)?.is_blank != false
  }
}

fn Season.judge(edit self, at: Int) {
  for edit entry in @book.sites[at].log {
    if not entry.is_blank or entry.status == :skipped or Sim.below(2) == 0 { continue }
    verdict = ["clean", "failed"][Sim.below(2)]
    reply = lab.judge(entry.cartridge, verdict)
    if entry.status == :unconfirmed {
      expect reply.text_at("error") == "unconfirmed"
    } else if entry.status == :clogged and verdict == "clean" {
      expect reply.text_at("error") == "blank_clogged"
    } else {
      expect reply.status() == 204
      entry.verdict = verdict
    }
  }
}

fn Season.redesign(edit self, study: Str) {
  design = random_design()
  expect scientist().put("/studies/{study}/design", json.encode(design)).status() == 200
  @book.designs[study] = design
}

fn Season.reload(edit self, at: Int) {
  edit site = @book.sites[at]
  while site.device.remaining.size < capacity {
    @labels_made += 1
    site.device.remaining.push("new{@labels_made}")
  }

  expect lab.load(site.device.name, site.device.remaining.map(label => label[..])).status() == 200
  (site.loaded, site.aboard) = (site.device.remaining, site.device.remaining)
  site.is_closed = false
}

data Needed { needed: Int }
data Cell { target: Needed, shortfall: Int, samples: Tally }
data Coverage is Json { is_covered: Bool, uncovered: List<Cell>, covered: List<Cell> }

fn Season.check_coverage(self, study: Str) {
  var expected = Coverage { is_covered: true, uncovered: [], covered: [] }
  for at, Target { needed, .. } in @book.designs[study].targets {
    samples = @book.tally(study, at)
    cell = Cell { target: Needed { needed }, shortfall: needed - samples.counted, samples }
    if cell.shortfall > 0 {
      expected.is_covered = false
      expected.uncovered.push(cell)
    } else {
      expected.covered.push(Cell { ..cell, shortfall: 0 })
    }
  }

  expect json.decode<Coverage>(scientist().get("/studies/{study}/coverage").body) == expected
}

pub fn play(steps: Int) {
  var season = Season {}
  for study in ["eels", "seals"] {
    season.book.designs[study] = random_design()
    lab.add_study(study, json.encode(season.book.designs[study]))
  }

  for (name, study) in [("buoy", "eels"), ("pier", "eels"), ("weir", "seals")] {
    device = lab.deploy(name, capacity, study)
    season.book.sites.push(Site {
      device,
      study,
      loaded: device.remaining,
      aboard: device.remaining,
    })
  }

  for _ in 0..steps {
    at = Sim.below(3)
    match Sim.below(40) {
      0..=3 => season.judge(at)
      4..=6 => season.reload(at)
      7 => {
        _ = technician().post("/samplers/{season.book.sites[at].device.name}/close", "")
        season.book.sites[at].is_closed = true
      }
      8 => _ = season.book.sites[at].device.remaining.pop()
      9 => wait([5h, 7h][Sim.below(2)])
      10 => {
        kill()
        start([])
      }
      11 => season.redesign(season.book.sites[at].study)
      12..=14 => wait(20m)
      else => season.check_in(at, waters[Sim.below(4)])
    }

    for study in ["eels", "seals"] { season.check_coverage(study) }
  }
}
