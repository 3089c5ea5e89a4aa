// A study's design: how many samples it needs under which conditions, and how they're taken.
import json { Json }

pub type Tide = low | flood | high | ebb
pub Tide is Json

pub type Psu = Decimal(3)  // practical salinity units
pub type Salinity = Psu where 0 <= it <= 100

pub type Milliliters = Int where 0 <= it <= 1_000_000

// The water at a sampler when it checks in. A reading that was bad is none.
pub data Conditions { tide: Tide?, salinity: Salinity? }

pub fn Conditions.is_known(self) -> Bool { @tide is not none and @salinity is not none }

pub type SampleCount = Int where 0 <= it <= 100_000

// One combination of conditions, and the number of samples that it needs.
pub data Target {
  tide: Tide,
  salinity_from: Salinity,
  salinity_below: Salinity,
  needed: SampleCount,
} where salinity_from < salinity_below, "salinity_from must be less than salinity_below"

// What the claims mean by a target's water. They don't call `includes`, so a slip there is caught.
pub spec fn is_in_band(target: Target, water: Conditions) -> Bool {
  salinity = water.salinity else return false
  is_too_fresh = salinity < target.salinity_from
  is_too_salty = salinity >= target.salinity_below
  water.tide == target.tide and not is_too_fresh and not is_too_salty
}

pub fn Target.includes(self, water: Conditions) -> Bool {
  claim result == is_in_band(self, water)

  water.tide == @tide
    and water.salinity is some(salinity)
    and @salinity_from <= salinity < @salinity_below
}

// When a scientist splits a band in two, no sample is lost at the cut, or counted on both sides.
pub proof fn split_band_keeps_its_water(whole: Target, cut: Salinity, water: Conditions) {
  require whole.salinity_from < cut < whole.salinity_below

  claim whole.includes(water)
    == (Target { ..whole, salinity_below: cut }.includes(water)
      != Target { ..whole, salinity_from: cut }.includes(water))
}

fn Target.overlaps(self, other: Target) -> Bool {
  @tide == other.tide
    and @salinity_from < other.salinity_below
    and other.salinity_from < @salinity_below
}

fn are_apart(targets: [Target]) -> Bool {
  every i in 0..targets.size {
    every j in 0..i { not targets[i].overlaps(targets[j]) }
  }
}

pub type Targets = List<Target>
  where 1 <= it.size <= 200 and are_apart(it), "must be 1 to 200 targets that don't overlap"

// No sample can count toward two targets of one design.
pub proof fn no_water_is_in_two_targets(targets: Targets, water: Conditions) {
  claim every i in 0..targets.size {
    every j in 0..i {
      not (targets[i].includes(water) and targets[j].includes(water))
    }
  }
}

pub type FullVolume = Int where 1 <= it <= 1_000_000
pub type BlankInterval = Int where 1 <= it <= 1_000
pub type RepeatLimit = Int where 0 <= it <= 1_000
pub type RestMinutes = Int where 0 <= it <= 525_600

pub data Design {
  targets: Targets,
  volume_ml: FullVolume,  // A run that filters less than this has clogged.
  samples_per_blank: BlankInterval,
  max_repeats: RepeatLimit = 2,    // in a row, before the sampler has to rest
  rest_minutes: RestMinutes = 60,  // between one sampler's samples
}

pub Design is Json
