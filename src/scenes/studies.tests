// Studies and their designs, and which samples count toward them.
import server/scenarios { anonymous, kill, start }
import /src/lab {
  design_of, scientist, shown_of, study_of, target, technician, told, uncovered_figure,
}
import /src/main { with_server }
import ./set_ups { pier_on_first_order }

test "a scientist creates a study, whose name is then taken" with scenarios {
  with_server(() => {
    study = study_of("eels", design_of([target("ebb", 0, 5, 2)]))
    expect anonymous().post("/studies", study).status() == 401
    expect technician().post("/studies", study).status() == 403
    expect scientist().post("/studies", study).status() == 201

    kill()
    start([])
    expect scientist().post("/studies", study).text_at("error") == "name_taken"
  })
}

test "a design is refused if it has no targets, an empty band or an overlap" with scenarios {
  with_server(() => {
    overlapping = [target("ebb", 0, 6, 1), target("ebb", 5, 9, 1)]
    for design in [design_of([]), design_of([target("ebb", 5, 5, 1)]), design_of(overlapping)] {
      expect scientist().post("/studies", study_of("eels", design)).status() == 400
    }
  })
}

test "staff read a study, and a scientist replaces its design" with scenarios {
  with_server(() => {
    _ = scientist().post("/studies", study_of("eels", design_of([target("ebb", 0, 5, 2)])))
    larger = design_of([target("ebb", 0, 5, 9)])
    expect technician().put("/studies/eels/design", larger).status() == 403
    expect scientist().put("/studies/seals/design", larger).status() == 404
    expect scientist().put("/studies/eels/design", larger).status() == 200

    expect technician().get("/studies").json_at("studies") == `["eels"]`
    expect technician().get("/studies/eels").int_at("design.targets.0.needed") == 9
    expect technician().get("/studies/seals").status() == 404
  })
}

test "samples are counted afresh under a new design" with scenarios {
  with_server(() => {
    lab.add_study("eels", design_of([target("ebb", 0, 5, 1)]))
    var pier = lab.deploy("pier", 4)
    _ = pier.run(pier.check_in(salinity: 3))
    split = design_of([target("ebb", 0, 3, 1), target("ebb", 3, 5, 1)])
    _ = scientist().put("/studies/eels/design", split)

    coverage = technician().get("/studies/eels/coverage")
    expect coverage.json_at("uncovered.0.target.salinity_from") == "0.000"
    expect coverage.json_at("covered.0.target.salinity_from") == "3.000"
  })
}

test "after a lost reply, a sample counts under the water that it was taken in" with scenarios {
  with_server(() => {
    lab.add_study("eels", design_of([target("ebb", 0, 30, 1)]))
    var pier = lab.deploy("pier", 4)
    _ = pier.check_in(salinity: 1)
    var reply = pier.check_in(salinity: 29)
    if told(reply) == "confirm 1" { reply = pier.check_in((1, 0), salinity: 29) }
    _ = pier.run(reply)

    split = design_of([target("ebb", 0, 5, 1), target("ebb", 5, 30, 1)])
    _ = scientist().put("/studies/eels/design", split)
    coverage = scientist().get("/studies/eels/coverage")
    expect coverage.json_at("covered.0.target.salinity_from") == "5.000"
    expect scientist().get("/cartridges/pier1").json_at("salinity") == "29.000"
  })
}

test "a sample that a scientist strikes stops counting, until it's restored" with scenarios {
  with_server(() => {
    var pier = pier_on_first_order()
    expect lab.confirm_by_hand("pier", 1, 1000).status() == 204
    expect technician().put("/cartridges/c1/strike", "").status() == 403
    for _ in 0..2 { expect lab.strike("c1").status() == 204 }
    expect technician().delete("/cartridges/c1/strike").status() == 403

    kill()
    start([])
    expect uncovered_figure("counted") == 0 and uncovered_figure("struck") == 1
    expect scientist().get("/studies/eels/coverage").int_at("uncovered.0.shortfall") == 6
    expect scientist().get("/cartridges/c1").json_at("struck") == "true"
    expect shown_of("pier", "owes_blank") == "true"
    expect lab.load("pier", ["c1", "c2"]).text_at("error") == "cartridge_used"

    lab.close("pier")
    blank = pier.check_in()
    expect told(blank) == "2 closing_blank c2"
    _ = pier.run(blank)
    _ = lab.judge("c2", "failed")
    expect uncovered_figure("contaminated") == 0 and uncovered_figure("struck") == 1
    expect lab.strike("c2").status() == 409 and lab.strike("c3").status() == 404

    for _ in 0..2 { expect lab.restore("c1").status() == 204 }
    expect uncovered_figure("contaminated") == 1
      and uncovered_figure("struck") == 0
      and uncovered_figure("counted") == 0
    expect not scientist().get("/cartridges/c1").contains("struck")
  })
}

test "only a full sample or repeat can be struck, and its gap then reopens" with scenarios {
  with_server(() => {
    lab.add_study("eels", design_of([target("ebb", 0, 5, 1)]))
    var pier = lab.deploy("pier", 6), reply = pier.check_in()
    for volume_ml in [999, 1000, 1000] { reply = pier.run(reply, volume_ml) }
    expect told(reply) == "wait no_gap"
    expect lab.strike("pier2").status() == 204
    expect told(pier.check_in()) == "4 sample pier4"

    for label in ["pier1", "pier3", "pier4"] {
      expect lab.strike(label).text_at("error") == "not_a_full_sample"
      expect lab.restore(label).text_at("error") == "not_a_full_sample"
    }

    expect lab.restore("pier5").status() == 404
  })
}
