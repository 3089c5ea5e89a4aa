// Cartridges that are set aside, since a sampler reported water through them that no order can
// record.
import tasks
import server/scenarios { kill, start }
import /src/lab {
  conflict_of, design_of, reload_list, scientist, shown_of, target, technician, told,
  uncovered_figure,
}
import /src/main { with_server }
import ./set_ups {
  pier_after_first_blank, pier_and_buoy, pier_and_buoy_under_way, pier_on_first_order,
}

fn pier_that_gave_up_c1() -> lab.Device {
  var pier = pier_on_first_order()
  expect told(pier.check_in((1, 0), tide: "low")) == "wait no_gap"
  _ = pier.reload(["c2", "c3", "c4"])
  pier
}

fn admit_running_c1(pier: lab.Device) {
  expect pier.check_in((1, 1000), tide: "low").text_at("receipt") == "contradicts_record"
}

// Takes a backup, lets these steps happen, and then restores the server from that backup.
fn lose_to_a_restore(steps: fn()) {
  kill()
  backup = scenarios.main_host().edit_disk(disk => copy disk.files)
  start([])
  steps()
  kill()
  scenarios.main_host().edit_disk(disk => { disk.files = backup })
  start([])
}

// As when a sampler acts on a reply that was held up, after it has given the order back.
test "a cartridge that's given back and then reported as run isn't used again" with scenarios {
  with_server(() => {
    lab.add_study("eels", design_of([target("ebb", 0, 5, 9)]))
    pier = lab.deploy("pier", 4)
    _ = lab.register("buoy", "eels", 4)
    _ = pier.check_in()
    expect told(pier.check_in((1, 0))) == "2 sample pier1"

    reply = pier.check_in((1, 1000))
    expect reply.text_at("receipt") == "contradicts_record"
    expect told(reply) == "confirm 2"

    kill()
    start([])
    expect told(pier.check_in((2, 0))) == "3 sample pier2"
    for name in ["pier", "buoy"] {
      expect lab.load(name, ["pier1", "new"]).text_at("error") == "cartridge_used"
    }
  })
}

test "a cartridge that's set aside is missing in the sampler that it was moved to" with scenarios {
  with_server(() => {
    pier = pier_that_gave_up_c1()
    var buoy = lab.empty_sampler("buoy")
    _ = buoy.reload(["c1", "b1", "b2"])
    admit_running_c1(pier)

    shown = technician().get("/samplers/buoy")
    expect told(buoy.check_in()) == "1 sample b1"
    expect shown.json_at("ready") == `["b1","b2"]` and shown.json_at("missing") == `["c1"]`
  })
}

test "an order on a cartridge that another sampler sets aside has to be confirmed" with scenarios {
  with_server(() => {
    pier = pier_that_gave_up_c1()
    var buoy = lab.empty_sampler("buoy")
    _ = buoy.reload(["c1", "b1", "b2"])
    expect told(buoy.check_in()) == "1 sample c1"
    admit_running_c1(pier)

    expect told(buoy.check_in()) == "confirm 1"
    expect shown_of("buoy", "missing") == "[]"
    expect reload_list().has("buoy low 10")
    expect told(buoy.check_in((1, 0))) == "2 sample b1"
    expect shown_of("buoy", "missing") == `["c1"]`
  })
}

test "a cartridge is set aside even if it was kept for a closing blank" with scenarios {
  with_server(() => {
    pier = pier_that_gave_up_c1()
    var buoy = lab.empty_sampler("buoy")
    _ = buoy.reload(["b1", "c1"])
    sample = buoy.check_in()
    is_blank_ordered = each(false, true)
    if is_blank_ordered {
      expect told(buoy.run(sample)) == "2 closing_blank c1"
      admit_running_c1(pier)
      expect told(buoy.check_in()) == "confirm 2"
      expect told(buoy.check_in((2, 0))) == "wait empty"
    } else {
      admit_running_c1(pier)
      expect told(buoy.run(sample)) == "wait empty"
    }

    expect reload_list()[0] == "buoy blank_owed 12"
  })
}

test "a check-in that races a late report is never told to run that cartridge twice"
    with scenarios {
  with_server(() => {
    pier = pier_that_gave_up_c1()
    var buoy = lab.empty_sampler("buoy")
    _ = buoy.reload(["c1", "b1", "b2"])
    replies = simulate(only: [], () => tasks.map_index(2, at => {
      if at == 0 { buoy.check_in() } else { pier.check_in((1, 1000), tide: "low") }
    }))

    heard = (told(replies[0]), told(buoy.check_in()))
    expect heard == ("1 sample c1", "confirm 1") or heard == ("1 sample b1", "1 sample b1")
  })
}

test "every order on a cartridge that's set aside says so, and its sample counts" with scenarios {
  with_server(() => {
    var pier = pier_after_first_blank(), buoy = lab.empty_sampler("buoy")
    expect told(pier.check_in()) == "4 sample c4"
    _ = pier.check_in((4, 0), tide: "low")
    _ = pier.reload(["c5", "c6", "c7", "c8", "c9", "c10", "c11", "c12"])
    _ = buoy.reload(["c4", "b1", "b2"])
    sample = buoy.check_in()
    expect told(sample) == "1 sample c4"
    _ = buoy.run(sample, tide: "low")
    expect not scientist().get("/cartridges/c4").contains("set_aside")

    _ = pier.check_in((4, 1000), tide: "low")
    listed = scientist().get("/samplers/pier/orders")
    expect listed.json_at("orders.3.set_aside") == "true" and listed.body.count("set_aside") == 1
    expect scientist().get("/samplers/buoy/orders").json_at("orders.0.set_aside") == "true"
    expect scientist().get("/cartridges/c4").json_at("set_aside") == "true"
    expect uncovered_figure("counted") == 3
  })
}

test "a blank on a cartridge that's set aside verifies samples, and only its orders say so"
    with scenarios {
  with_server(() => {
    var pier = pier_and_buoy_under_way().0
    lab.close("pier")
    expect told(pier.report(1, "c1", 1000)) == "2 closing_blank c2"
    expect told(pier.check_in((2, 0), naming: "c2")) == "3 closing_blank c2"
    late = pier.report(2, "c2", 1000)
    expect late.text_at("receipt") == "contradicts_record" and told(late) == "confirm 3"
    expect pier.report(3, "c2", 1000).text_at("receipt") == "recorded"

    listed = scientist().get("/samplers/pier/orders")
    for (at, status) in [(1, "skipped"), (2, "full")] {
      expect listed.text_at("orders.{at}.status") == status
      expect listed.json_at("orders.{at}.set_aside") == "true"
    }

    expect not listed.contains("reported_ml")
    expect scientist().get("/studies/eels/unread-blanks").json_at("blanks")
      == `[{"sampler":"pier","order":3,"cartridge":"c2","would_release":false}]`
    expect lab.judge("c2", "clean").status() == 204
    expect uncovered_figure("verified") == 1
  })
}

test "a report that names another cartridge sets that one aside, and not the order's"
    with scenarios {
  with_server(() => {
    pier = pier_on_first_order()
    expect pier.check_in((1, 0), tide: "low", naming: "c1").text_at("receipt") == "recorded"
    for (label, missing) in [("c9", "[]"), ("c2", `["c2"]`), ("c1", `["c1","c2"]`)] {
      reply = pier.check_in((1, 1000), tide: "low", naming: label)
      expect reply.text_at("receipt") == "contradicts_record"
      expect shown_of("pier", "missing") == missing
    }

    early = pier.check_in((2, 1000), naming: "c9")
    expect early.text_at("receipt") == "unknown_order" and told(early) == "wait report_too_early"
  })
}

test "a cartridge that's run under another's order is set aside, and that order stands"
    with scenarios {
  with_server(() => {
    var pier = pier_and_buoy_under_way().0
    mistake = pier.check_in((1, 1000), naming: "c2")
    expect mistake.text_at("receipt") == "contradicts_record" and told(mistake) == "1 sample c1"
    expect shown_of("pier", "missing") == `["c2"]`

    reply = pier.report(1, "c1", 1000)
    expect reply.text_at("receipt") == "recorded" and told(reply) == "2 sample c3"
    expect uncovered_figure("counted") == 1
    shown = scientist().get("/cartridges/c1")
    expect not shown.contains("set_aside") and not shown.contains("reported_ml")
  })
}

test "a reserved cartridge that's reported under another number has to be confirmed"
    with scenarios {
  with_server(() => {
    (pier, _) = pier_and_buoy_under_way()
    expect told(pier.check_in((7, 1), naming: "c1")) == "confirm 1"
    expect scientist().get("/cartridges/c1").json_at("set_aside") == "true"
    expect told(pier.check_in((1, 0), naming: "c1")) == "2 sample c2"
  })
}

test "a report sets nothing aside at 0 ml, or if its cartridge has run or wasn't loaded there"
    with scenarios {
  with_server(() => {
    var pier = pier_and_buoy_under_way().0
    _ = pier.report(1, "c1", 1000, tide: "low")
    for (label, volume_ml) in [("c2", 0), ("b1", 1000), ("x9", 1000), ("c1", 1000)] {
      reply = pier.check_in((7, volume_ml), tide: "low", naming: label)
      expect reply.text_at("receipt") == "unknown_order"
    }

    expect shown_of("buoy", "ready") == `["b1","b2","b3"]`
    expect not scientist().get("/cartridges/c1").contains("set_aside")
    expect lab.load("pier", ["c2", "x9"]).status() == 200
  })
}

test "a cartridge that's reported used after a restore from backup isn't run again" with scenarios {
  with_server(() => {
    var pier = pier_and_buoy().0
    lose_to_a_restore(() => { expect told(pier.check_in()) == "1 sample c1" })
    reply = pier.report(1, "c1", 1000)
    expect reply.text_at("receipt") == "unknown_order" and told(reply) == "wait report_too_early"

    for _ in 0..2 {
      expect conflict_of(lab.load("pier", ["c1", "c2", "c3"])) == "cartridge_used"
      kill()
      start([])
    }

    pier.remaining.insert(0, "c1")
    expect told(pier.check_in()) == "1 sample c2"
    expect shown_of("pier", "missing") == `["c1"]`
  })
}
