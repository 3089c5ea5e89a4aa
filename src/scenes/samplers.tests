// Registering samplers, their keys, their reloads and the reload list.
import tasks
import server/scenarios
import /src/lab { design_of, reload_list, scientist, shown_of, target, technician, told }
import /src/main { with_server }

test "a sampler is registered once, in a study that exists" with scenarios {
  with_server(() => {
    lab.add_study("eels", design_of([target("ebb", 0, 5, 2)]))
    expect lab.register("pier", "seals", 4).status() == 404
    expect lab.register("pier", "eels", 1).status() == 400
    expect lab.register("pier", "eels", 4).status() == 201
    expect lab.register("pier", "eels", 4).text_at("error") == "name_taken"
    expect technician().get("/samplers/pier").text_at("study") == "eels"
  })
}

// A staff route answers 403 to a key that's known, and 401 to one that isn't.
test "a sampler's key works until it's replaced or the sampler is retired" with scenarios {
  with_server(() => {
    lab.add_study("eels", design_of([target("ebb", 0, 5, 2)]))
    first = lab.with_key("pier", lab.register("pier", "eels", 4))
    expect first.get("/studies").status() == 403

    second = lab.with_key("pier", technician().post("/samplers/pier/key", ""))
    expect first.get("/studies").status() == 401
    expect second.get("/studies").status() == 403

    expect technician().delete("/samplers/pier/key").status() == 204
    expect second.get("/studies").status() == 401
    expect shown_of("pier", "is_retired") == "true"
  })
}

test "only a sampler itself can check in" with scenarios {
  with_server(() => {
    lab.add_study("eels", design_of([target("ebb", 0, 5, 9)]))
    (pier, buoy) = (lab.deploy("pier", 2), lab.deploy("buoy", 2))
    for client in [buoy.client, scientist()] {
      expect lab.Device { ..pier, client }.check_in().status() == 403
    }
  })
}

test "a check-in that races its sampler's retirement orders nothing after it" with scenarios {
  with_server(() => {
    lab.add_study("eels", design_of([target("ebb", 0, 5, 9)]))
    pier = lab.deploy("pier", 4)
    replies = simulate(only: [], () => tasks.map_index(2, at => {
      if at == 0 { return pier.check_in() }
      expect technician().delete("/samplers/pier/key").status() == 204
      technician().get("/samplers/pier/orders")
    }))

    expect replies[0].status() == if replies[1].int_at("orders.size") == 1 { 200 } else { 401 }
  })
}

test "a cartridge is in one sampler at a time, and a load has to fit" with scenarios {
  with_server(() => {
    lab.add_study("eels", design_of([target("ebb", 0, 5, 2)]))
    for name in ["pier", "buoy"] { _ = lab.register(name, "eels", 3) }
    expect lab.load("pier", ["a", "b", "c", "d"]).text_at("error") == "over_capacity"
    expect lab.load("pier", ["a", "a"]).status() == 400
    expect lab.load("pier", ["a", "b", "c"]).json_at("ready") == `["a","b","c"]`

    refused = lab.load("buoy", ["d", "c"])
    expect refused.text_at("error") == "cartridge_elsewhere"
    expect refused.text_at("field") == "cartridges[1]"

    expect lab.load("pier", ["a", "b"]).status() == 200
    expect lab.load("buoy", ["d", "c"]).status() == 200
  })
}

test "a reload can't bring back a used or reserved cartridge, or take the closing blank's"
    with scenarios {
  with_server(() => {
    lab.add_study("eels", design_of([target("ebb", 0, 5, 9)]))
    var pier = lab.deploy("pier", 4)
    _ = lab.register("buoy", "eels", 4)
    expect told(pier.run(pier.check_in())) == "2 sample pier2"

    expect lab.load(each("pier", "buoy"), ["pier1", "new"]).text_at("error") == "cartridge_used"
    expect lab.load("pier", ["pier2"]).text_at("error") == "blank_owed"
    expect lab.load("pier", ["pier2", "new"]).json_at("ready") == `["new"]`

    expect lab.load("pier", ["new"]).status() == 200
    expect lab.load("buoy", ["pier2"]).text_at("error") == "cartridge_reserved"
  })
}

test "when two samplers are loaded with one cartridge at once, only one gets it" with scenarios {
  with_server(() => {
    lab.add_study("eels", design_of([target("ebb", 0, 5, 1)]))
    names = ["pier", "buoy"]
    for name in names { _ = lab.register(name, "eels", 3) }
    statuses =
      simulate(only: [], () => tasks.map_index(2, at => lab.load(names[at], ["a"]).status()))
    expect statuses.has(200) and statuses.has(409)
  })
}

test "a reload that races a check-in never strands the sampler" with scenarios {
  with_server(() => {
    lab.add_study("eels", design_of([target("ebb", 0, 5, 9)]))
    pier = lab.deploy("pier", 2)
    replies = simulate(only: [], () => {
      tasks.map_index(2, at => if at == 0 { pier.check_in() } else { lab.load("pier", ["pier1"]) })
    })

    if replies[1].status() == 200 {
      expect told(replies[0]) == "wait last_cartridge_kept"
    } else {
      expect told(replies[0]) == "1 sample pier1" and replies[1].text_at("error") == "blank_owed"
    }
  })
}

test "the reload list has the samplers that need a visit, the most urgent first" with scenarios {
  with_server(() => {
    lab.add_study("eels", design_of([target("ebb", 0, 5, 9)]))
    for name in ["full", "shut"] { _ = lab.deploy(name, 2) }
    _ = technician().post("/samplers/shut/close", "")
    for name in ["new", "retired"] { _ = lab.register(name, "eels", 8) }
    _ = technician().delete("/samplers/retired/key")

    buoy = lab.deploy("buoy", 8)
    _ = lab.Device { ..buoy, remaining: ["buoy1", "buoy2", "buoy3"] }.check_in()
    expect technician().get("/samplers/buoy").int_at("missing.size") == 5

    var pier = lab.deploy("pier", 2)
    blank = pier.run(pier.check_in())
    expect reload_list().has("pier out 1")
    _ = pier.run(blank, 10)
    expect reload_list() == ["pier blank_owed 2", "new out 8", "shut closed 0", "buoy low 5"]
    expect technician().get("/samplers").int_at("samplers.size") == 6

    // Once the study is covered, only the blank is worth a trip.
    _ = scientist().put("/studies/eels/design", design_of([target("ebb", 0, 5, 1)]))
    expect reload_list() == ["pier blank_owed 2"]
  })
}
