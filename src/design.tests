fn band(tide: Tide, from: Salinity, below: Salinity) -> Target {
  require from < below

  Target { tide, salinity_from: from, salinity_below: below, needed: 1 }
}

test "a band includes its lower bound and not its upper one" {
  brackish = band(:ebb, 5, 18)
  expect brackish.includes(Conditions { tide: :ebb, salinity: 5 })
  expect brackish.includes(Conditions { tide: :ebb, salinity: 17.999 })
  expect not brackish.includes(Conditions { tide: :ebb, salinity: 18 })
  expect not brackish.includes(Conditions { tide: :ebb, salinity: 4.999 })
  expect not brackish.includes(Conditions { tide: :flood, salinity: 10 })
}

test "bands on one tide may touch, but not overlap" {
  expect are_apart([band(:ebb, 5, 18), band(:ebb, 0, 5), band(:flood, 0, 30)])
  expect not are_apart([band(:ebb, 5, 18), band(:flood, 0, 30), band(:ebb, 0, 5.001)])
  expect not are_apart([band(:ebb, 0, 30), band(:ebb, 5, 6)])
}
