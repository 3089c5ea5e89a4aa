// A sampler's reports of its orders, and the volumes that staff enter by hand.
import tasks
import server/scenarios { kill, start }
import /src/lab { design_of, scientist, target, told, uncovered_figure }
import /src/main { with_server }
import ./set_ups { pier_and_buoy_under_way, pier_on_first_order }

// Checks that the closing blank on c2 is on record in full, and shows this other volume.
fn expect_c2_disputed(reported_ml: Int) {
  shown = scientist().get("/cartridges/c2")
  expect shown.text_at("status") == "full" and shown.int_at("filtered_ml") == 1000
  expect shown.int_at("reported_ml") == reported_ml
  expect scientist().get("/studies/eels/unread-blanks").int_at("blanks.0.reported_ml")
    == reported_ml
}

test "a cartridge that has run is never ordered again, whatever the sampler says" with scenarios {
  with_server(() => {
    lab.add_study("eels", design_of([target("ebb", 0, 5, 9)]))
    pier = lab.deploy("pier", 4)
    _ = pier.check_in()
    for (report, receipt) in [
      ((1, 1000), "recorded"),
      ((1, 1000), "already_recorded"),
      ((1, 0), "contradicts_record"),
      ((7, 1000), "unknown_order"),
    ] {
      reply = pier.check_in(report)
      expect reply.text_at("receipt") == receipt and told(reply) == "2 sample pier2"
    }
  })
}

// As when the server is restored from a backup that lacks the sampler's latest order.
test "a report that's sent twice doesn't confirm the order that it led to" with scenarios {
  with_server(() => {
    lab.add_study("eels", design_of([target("ebb", 0, 5, 9)]))
    pier = lab.deploy("pier", 4)
    replies = [pier.check_in((1, 1000)), pier.check_in((1, 1000))]
    expect uncovered_figure("counted") == 0
    for reply in replies {
      expect reply.text_at("receipt") == "unknown_order" and told(reply) == "wait report_too_early"
    }

    expect told(pier.check_in()) == "1 sample pier1"
  })
}

// As when a report from before a restore from backup arrives late, and its number has been reused.
test "a report that names another cartridge doesn't confirm the order" with scenarios {
  with_server(() => {
    var pier = pier_on_first_order()
    stale = pier.check_in((1, each(1000, 0)), naming: "c9")
    expect stale.status() == 200
    expect stale.text_at("receipt") == "contradicts_record" and told(stale) == "1 sample c1"
    expect uncovered_figure("counted") == 0

    pier.remaining.remove(0)
    for (label, receipt) in [
      ("c1", "recorded"),
      ("c9", "contradicts_record"),
      ("c1", "already_recorded"),
    ] {
      expect pier.check_in((1, 1000), naming: label).text_at("receipt") == receipt
      expect uncovered_figure("counted") == 1
    }
  })
}

// This runs many times, each with a crash, a power loss or a failing disk at a different moment.
test "whatever fails, a report that's sent again leads to the same one order" with scenarios {
  with_server(() => {
    lab.add_study("eels", design_of([target("ebb", 0, 5, 9)]))
    var pier = lab.deploy("pier", 4)
    _ = pier.check_in()
    pier.remaining.remove(0)
    replies = simulate(() => tasks.map_index(2, _ => pier.check_in((1, 1000))))

    for reply in replies {
      if reply.end is not :status(200) { continue }
      expect told(reply) == "2 sample pier2"
      expect scientist().get("/cartridges/pier1").text_at("status") == "full"
      expect scientist().get("/cartridges/pier2").text_at("status") == "unconfirmed"
    }

    expect told(pier.check_in((1, 1000))) == "2 sample pier2"
    expect scientist().get("/samplers/pier/orders").int_at("orders.size") == 2
  })
}

test "an order that's confirmed by hand spends its cartridge, even at no volume" with scenarios {
  with_server(() => {
    lab.add_study("eels", design_of([target("ebb", 0, 5, 4)]))
    pier = lab.deploy("pier", 3)
    _ = pier.check_in()
    for status in [204, 409] { expect lab.confirm_by_hand("pier", 1, 0).status() == status }

    expect told(pier.check_in((1, 0))) == "2 repeat pier2"
  })
}

test "an order that's confirmed by hand as it's given back ends just one way" with scenarios {
  with_server(() => {
    lab.add_study("eels", design_of([target("ebb", 0, 5, 9)]))
    pier = lab.deploy("pier", 4)
    _ = pier.check_in()
    replies = simulate(only: [], () => tasks.map_index(2, at => {
      if at == 0 { return pier.check_in((1, 0)) }
      lab.confirm_by_hand("pier", 1, 1000)
    }))

    ending = (replies[1].status(), replies[0].text_at("receipt"), told(replies[0]))
    expect ending == (204, "contradicts_record", "2 sample pier2")
      or ending == (409, "recorded", "2 sample pier1")
  })
}

test "a report that races a confirmation by hand is either recorded or shown" with scenarios {
  with_server(() => {
    pier = pier_and_buoy_under_way().0
    replies = simulate(only: [], () => tasks.map_index(2, at => {
      if at == 0 { return pier.check_in((1, 100), naming: "c1") }
      lab.confirm_by_hand("pier", 1, 1000)
    }))

    shown = scientist().get("/cartridges/c1")
    if replies[1].status() == 204 {
      expect shown.int_at("filtered_ml") == 1000 and shown.int_at("reported_ml") == 100
    } else {
      expect shown.int_at("filtered_ml") == 100 and not shown.contains("reported_ml")
    }
  })
}

test "staff see the latest volume by which a sampler contradicts the record" with scenarios {
  with_server(() => {
    var pier = pier_and_buoy_under_way().0
    lab.close("pier")
    expect told(pier.report(1, "c1", 1000)) == "2 closing_blank c2"
    expect lab.confirm_by_hand("pier", 2, 1000).status() == 204
    for (label, volume_ml, receipt) in [
      ("c2", 100, "contradicts_record"),
      ("c2", 1000, "already_recorded"),
      ("x9", 200, "contradicts_record"),
    ] {
      expect pier.report(2, label, volume_ml).text_at("receipt") == receipt
      expect_c2_disputed(100)
    }

    kill()
    start([])
    expect_c2_disputed(100)
    expect pier.check_in((2, 0)).text_at("receipt") == "contradicts_record"
    expect_c2_disputed(0)

    expect not scientist().get("/cartridges/c1").contains("reported_ml")
    expect lab.judge("c2", "clean").status() == 204
    expect uncovered_figure("verified") == 1
    expect scientist().get("/samplers/pier/orders").int_at("orders.1.reported_ml") == 0
  })
}

test "a sample that's accepted or struck still shows a volume that contradicts it" with scenarios {
  with_server(() => {
    var pier = pier_and_buoy_under_way().0
    _ = pier.report(1, "c1", 950, tide: "low")
    expect lab.accept("c1").status() == 204
    expect pier.report(1, "c1", 1000, tide: "low").text_at("receipt") == "contradicts_record"
    shown = scientist().get("/cartridges/c1")
    expect shown.text_at("status") == "full" and shown.json_at("accepted") == "true"
    expect shown.int_at("filtered_ml") == 950 and shown.int_at("reported_ml") == 1000
    expect uncovered_figure("counted") == 1

    expect lab.strike("c1").status() == 204
    expect uncovered_figure("struck") == 1
    expect scientist().get("/cartridges/c1").int_at("reported_ml") == 1000
  })
}
