// One sampler, as the service knows it.

pub type Capacity = Int where 2 <= it <= 1_000  // A sampler needs room for a sample and a blank.

pub data Sampler {
  study: Text,
  capacity: Capacity,
  key_hash: Text?,  // none once the sampler is retired
}
