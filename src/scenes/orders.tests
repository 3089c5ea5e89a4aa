// What a sampler is told to run, and what becomes of an order that it doesn't.
import tasks
import server/scenarios { day, wait }
import /src/lab { conflict_of, design_of, scientist, shown_of, target, technician, told }
import /src/main { with_server }
import ./set_ups { pier_and_buoy_under_way }

test "a sampler works through its cartridges, and ends with a blank" with scenarios {
  with_server(() => {
    lab.add_study("eels", design_of([target("ebb", 0, 5, 9)], samples_per_blank: 2))
    var pier = lab.deploy("pier", 6)
    expect told(pier.check_in(tide: "flood")) == "wait no_gap"

    var reply = pier.check_in(), heard: List<Text> = [told(reply)]
    for volume_ml in [1000, 400, 1000, 1000, 1000, 1000] {
      reply = pier.run(reply, volume_ml)
      heard.push(told(reply))
    }

    expect heard == [
      "1 sample pier1",
      "2 sample pier2",
      "3 repeat pier3",
      "4 blank pier4",
      "5 sample pier5",
      "6 closing_blank pier6",
      "wait empty",
    ]
  })
}

test "staff page through a sampler's orders, and look one up by its cartridge" with scenarios {
  with_server(() => {
    lab.add_study("eels", design_of([target("ebb", 0, 5, 4)], samples_per_blank: 1))
    var pier = lab.deploy("pier", 5), reply = pier.check_in()
    for volume_ml in [10, 1200, 1000] { reply = pier.run(reply, volume_ml) }
    _ = lab.judge("pier3", "failed")

    first = technician().get("/samplers/pier/orders?limit=2")
    expect first.text_at("orders.0.status") == "clogged"
      and first.int_at("orders.1.filtered_ml") == 1200
    expect first.text_at("orders.1.cleanliness") == "contaminated"
    second = technician().get("/samplers/pier/orders?limit=2&from={first.text_at("next")}")
    expect second.text_at("orders.0.verdict") == "failed"
      and second.text_at("orders.1.status") == "unconfirmed"

    expect scientist().get("/cartridges/pier2").json_at("cleanliness") == `"contaminated"`
    expect scientist().get("/cartridges/pier5").status() == 404
  })
}

test "a cartridge that the sampler doesn't list isn't relied on" with scenarios {
  with_server(() => {
    lab.add_study("eels", design_of([target("ebb", 0, 5, 9)]))
    pier = lab.deploy("pier", 3)
    expect told(lab.Device { ..pier, remaining: ["pier3", "stray"] }.check_in())
      == "wait last_cartridge_kept"
    expect told(pier.check_in()) == "1 sample pier1"
  })
}

test "when samplers check in together, only one gets the study's last gap" with scenarios {
  with_server(() => {
    lab.add_study("eels", design_of([target("ebb", 0, 5, 1)]))
    devices = ["pier", "buoy", "weir"].map(name => lab.deploy(name, 3))
    heard = simulate(only: [], () => tasks.map_index(3, at => told(devices[at].check_in())))
    expect heard.count(words => words == "wait no_gap") == 2
  })
}

test "an unconfirmed order keeps its cartridge until the sampler skips it" with scenarios {
  with_server(() => {
    lab.add_study("eels", design_of([target("ebb", 0, 5, 9)]))
    pier = lab.deploy("pier", 3)
    for _ in 0..2 { expect told(pier.check_in()) == "1 sample pier1" }

    wait(400 * day)
    expect told(pier.check_in()) == "confirm 1"
    expect shown_of("pier", "ready") == `["pier2","pier3"]`
    expect told(pier.check_in((1, 0))) == "2 sample pier1"
  })
}

test "a sampler gives back a reserved cartridge that its latest reload left out" with scenarios {
  with_server(() => {
    lab.add_study("eels", design_of([target("ebb", 0, 5, 9)]))
    pier = lab.deploy("pier", 3)
    _ = lab.register("buoy", "eels", 3)
    _ = pier.check_in()
    _ = lab.load("pier", ["pier2", "pier3"])
    expect told(pier.check_in((1, 0))) == "2 sample pier2"
    expect lab.load("buoy", ["pier1"]).json_at("ready") == `["pier1"]`
  })
}

test "an order that was never started is a clog if a reload took its cartridge out" with scenarios {
  with_server(() => {
    var pier = pier_and_buoy_under_way().0
    _ = pier.reload(["c2", "c3", "c4", "c5", "c6"])
    expect told(pier.check_in()) == "confirm 1"
    reply = pier.report(1, "c1", 0)
    expect reply.text_at("receipt") == "recorded" and told(reply) == "2 repeat c2"

    shown = scientist().get("/cartridges/c1")
    expect shown.text_at("status") == "clogged" and shown.int_at("filtered_ml") == 0
    expect conflict_of(lab.accept("c1")) == "not_a_short_sample"
    expect conflict_of(lab.load("pier", ["c1", "c3"])) == "cartridge_used"
  })
}

test "a cartridge that clogs before any water passes is still spent" with scenarios {
  with_server(() => {
    lab.add_study("eels", design_of([target("ebb", 0, 5, 9)]))
    var pier = lab.deploy("pier", 4)
    expect told(pier.run(pier.check_in(), 0)) == "2 repeat pier2"
    expect lab.load("pier", ["pier1", "pier3"]).text_at("error") == "cartridge_used"
  })
}

test "a silent sampler's gap goes to another, and its cartridge doesn't" with scenarios {
  with_server(() => {
    lab.add_study("eels", design_of([target("ebb", 0, 5, 1)]))
    (pier, buoy) = (lab.deploy("pier", 3), lab.deploy("buoy", 3))
    _ = pier.check_in()
    wait(11h)
    expect told(buoy.check_in()) == "wait no_gap"
    wait(1h)
    expect told(buoy.check_in()) == "1 sample buoy1"
    expect told(pier.check_in()) == "confirm 1"
    expect scientist().get("/cartridges/pier1").text_at("status") == "unconfirmed"
  })
}

test "a jammed sampler is told to wait, and leaves its gap to another" with scenarios {
  with_server(() => {
    lab.add_study("eels", design_of([target("ebb", 0, 5, 2)]))
    var pier = lab.deploy("pier", 4)
    buoy = lab.deploy("buoy", 3)
    _ = pier.run(pier.check_in())
    expect pier.jam() == "wait resting"
    expect told(buoy.check_in()) == "1 sample buoy1"

    // Its closing blank is tried at once, and then every hour.
    _ = technician().post("/samplers/pier/close", "")
    for number in 7..10 {
      expect told(pier.check_in()) == "{number} closing_blank pier2"
      expect pier.jam() == "wait resting"
      wait(1h)
    }
  })
}
