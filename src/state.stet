// The stored data, and the rules that every change to it has to pass.
import error
import server/saved_state { Tx }
import server/store
import ./access
import ./design { Design }
import ./sampler { Sampler }

pub data SamplerIndexes { key_hash: store.Index<Text>, cartridge: store.Index<Text> }

pub SamplerIndexes is store.Indexes<Text, Sampler> {
  fn add_keys(edit self, _name: Text, sampler: Sampler) {
    if sampler.key_hash is some(hash) { @key_hash.add_unique(hash) }
    for label in sampler.loaded { @cartridge.add_unique(label) }
  }
}

pub type State {
  pub studies: store.Table<Text, Design> = store.Table(),
  pub samplers: store.Table<Text, Sampler, store.InMemory, SamplerIndexes> = store.Table(),
}

pub State is store.Tables

pub const database = saved_state.Database<State>.new()

// Returns the name of the sampler whose key has this hash.
pub fn State.sampler_with_key(self, hash: Str) -> Text? {
  (name, _) = try @samplers.find(it => it.key_hash, hash)
  name
}

pub State is saved_state.Stored {
  // A key may be revoked while a request that used it waits for its turn.
  fn check_caller(self, user: saved_state.AppUser, _now: Moment) {
    hash = user.key_hash else return
    if @sampler_with_key(hash) is none { fail error.new(401, code: "key_revoked") }
  }

  fn rules(before: State, after: State, edit tx: Tx) {
    State { studies, samplers } = after  // A new table won't compile until it's listed here.

    by_scientist = tx.role >= access.scientist_role
    tx.guard_rule(
      "only a scientist changes a study",
      studies.all_changes(before.studies, (_, _, _) => by_scientist),
    )

    by_staff = tx.role >= access.technician_role
    tx.guard_rule(
      "a sampler speaks only for itself",
      samplers.all_changes(
        before.samplers,
        (name, _, _) => by_staff or tx.user_id == access.sampler_id(name),
      ),
    )
  }
}
