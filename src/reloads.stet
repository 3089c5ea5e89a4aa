// The reload list: which samplers a technician should visit, and what to bring.
import json { Json }
import server/http { Request, Staff }
import server/verbs { Verbs }
import ./coverage
import ./orders { Order }
import ./quarantine
import ./sampler { Sampler }
import ./state { database, State }

pub fn add_routes(edit router: http.Router<Text>) { router.read("GET /reloads", list) }

// The most urgent comes first.
type Reason =
  | blank_owed      // It has samples to check, and no cartridge to check them with.
  | needs_cleaning  // It's in quarantine, and no cleaning follows its last failed blank.
  | out             // It has no cartridge to spare for a sample.
  | closed
  | low  // It's down to a quarter of its capacity.

fn reason_to_reload(
  sampler: Sampler,
  free: Int,
  history: [Order],
  is_study_covered: Bool,
) -> Reason? {
  if sampler.key_hash is none { return none }

  is_taking_blank = orders.unconfirmed(history) is some(open) and open.purpose.is_blank
  if free == 0 and orders.owes_blank(history) and not is_taking_blank { return :blank_owed }
  if quarantine.stage(sampler, history) == :needs_cleaning { return :needs_cleaning }
  if is_study_covered { return none }
  if free <= 1 { return :out }
  if sampler.is_closed { return :closed }
  if free <= sampler.capacity / 4 { :low } else { none }
}

data Reload {
  sampler: Text,
  study: Text,
  reason: Reason,
  free: Int,
  bring: Int,
  owes_blank: Bool,  // If so, close the sampler before cleaning it.
}

Reload is Json { free as "ready" }

data ReloadList is Json { reloads: List<Reload> }

fn reload_of(state: State, name: Str, sampler: Sampler, is_study_covered: Bool) -> Reload? {
  (history, free) = (state.history(name), state.free_cartridges(sampler).size)
  is_slot_reserved = orders.unconfirmed(history) is some(open)
    and state.without_set_aside(sampler.aboard).has(open.cartridge)
  Reload {
    sampler: name,
    study: sampler.study,
    reason: try reason_to_reload(sampler, free, history, is_study_covered),
    free,
    bring: sampler.capacity - free - if is_slot_reserved { 1 } else { 0 },
    owes_blank: orders.owes_blank(history),
  }
}

fn list(_: Staff<Text>, request: Request) -> ReloadList {
  now = Clock.now()
  database.read(request, state => {
    var reloads = List<Reload>()
    for (study, design) in state.studies.all().to_list() {
      is_covered = coverage.is_covered(state.cells(study, design, now))
      for (name, sampler) in state.samplers.all_with_key(it => it.study, study).to_list() {
        if reload_of(state, name, sampler, is_covered) is some(reload) { reloads.push(reload) }
      }
    }

    reloads.sort_by(reload => (Int(reload.reason), reload.free))
    ReloadList { reloads }
  })
}
