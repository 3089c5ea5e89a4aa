// One sampler, as the service knows it.
import ./names { Name }

pub type Capacity = Int where 2 <= it <= 1_000  // A sampler needs room for a sample and a blank.

pub type Labels = List<Name>
  where it.size <= 1_000 and Set.of(it).size == it.size, "must be at most 1,000 different labels"

pub data Sampler {
  study: Text,
  capacity: Capacity,
  key_hash: Text?,           // none once the sampler is retired
  loaded: List<Text> = [],   // its unused cartridges at the latest reload
  aboard: List<Text> = [],   // those that it has since said are still there and untouched
  is_closing: Bool = false,  // whether it takes no more samples until its next reload
  checked_in_at: Moment? = none,
}
