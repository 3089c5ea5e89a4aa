// Where scenes on several topics start from.
import /src/lab { Device, design_of, target, told }

// Starts the study "eels", with one target of fresh water on the ebb, and loads the sampler "pier"
// with c1, c2 and so on.
fn loaded_pier(
  cartridges: Int,
  needed: Int = 6,
  samples_per_blank: Int = 4,
  rest_minutes: Int = 0,
) -> Device {
  lab.add_study("eels", design_of([target("ebb", 0, 5, needed)], samples_per_blank, rest_minutes))
  var pier = lab.empty_sampler("pier")
  labels = List.filled_by(cartridges, at => "c{at + 1}")
  _ = pier.reload(labels.map(label => label[..]))
  pier
}

// Pier has c1 to c4, and has been told to run c1.
pub fn pier_on_first_order() -> Device {
  pier = loaded_pier(4)
  expect told(pier.check_in()) == "1 sample c1"
  pier
}

// Pier has run full samples on c1 and c2, and a full blank on c3. It has c4 to c12 left.
pub fn pier_after_first_blank() -> Device {
  var pier = loaded_pier(12, samples_per_blank: 2), reply = pier.check_in()
  for _ in 0..2 { reply = pier.run(reply) }
  expect told(reply) == "3 blank c3"
  expect told(pier.run(reply, tide: "low")) == "wait no_gap"
  pier
}

// Pier's one order is a sample on c1, which clogged at 950 ml. It has c2 to c12 left.
pub fn pier_after_short_sample() -> Device {
  var pier = loaded_pier(12, needed: 3, samples_per_blank: 2)
  sample = pier.check_in()
  expect told(sample) == "1 sample c1"
  expect told(pier.run(sample, 950, tide: "low")) == "wait no_gap"
  pier
}

// Pier has c1 to c6, and buoy has b1 to b3.
pub fn pier_and_buoy(needed: Int = 6, rest_minutes: Int = 0) -> (Device, Device) {
  pier = loaded_pier(6, needed, rest_minutes: rest_minutes)
  var buoy = lab.empty_sampler("buoy")
  _ = buoy.reload(["b1", "b2", "b3"])
  (pier, buoy)
}

// The same, once pier has been told to run c1.
pub fn pier_and_buoy_under_way(needed: Int = 6, rest_minutes: Int = 0) -> (Device, Device) {
  (pier, buoy) = pier_and_buoy(needed, rest_minutes)
  expect told(pier.check_in()) == "1 sample c1"
  (pier, buoy)
}
