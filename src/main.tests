// These scenes run the real server on a simulated network, disk and clock.
import server/scenarios { anonymous, kill, start }
import ./lab { design_of, scientist, study_of, target, technician }

fn with_server(scene: fn()) { scenarios.run(main, settings: lab.staff_settings, scene) }

test "a scientist creates a study, whose name is then taken" with scenarios {
  with_server(() => {
    study = study_of("eels", design_of([target("ebb", 0, 5, 2)]))
    expect anonymous().post("/studies", study).status() == 401
    expect technician().post("/studies", study).status() == 403
    expect scientist().post("/studies", study).status() == 201

    kill()
    start([])
    expect scientist().post("/studies", study).text_at("error") == "name_taken"
  })
}

test "a design is refused if it has no targets, an empty band or an overlap" with scenarios {
  with_server(() => {
    overlapping = [target("ebb", 0, 6, 1), target("ebb", 5, 9, 1)]
    for design in [design_of([]), design_of([target("ebb", 5, 5, 1)]), design_of(overlapping)] {
      expect scientist().post("/studies", study_of("eels", design)).status() == 400
    }
  })
}

test "staff read a study, and a scientist replaces its design" with scenarios {
  with_server(() => {
    _ = scientist().post("/studies", study_of("eels", design_of([target("ebb", 0, 5, 2)])))
    larger = design_of([target("ebb", 0, 5, 9)])
    expect technician().put("/studies/eels/design", larger).status() == 403
    expect scientist().put("/studies/seals/design", larger).status() == 404
    expect scientist().put("/studies/eels/design", larger).status() == 200

    expect technician().get("/studies").json_at("studies") == `["eels"]`
    expect technician().get("/studies/eels").int_at("design.targets.0.needed") == 9
    expect technician().get("/studies/seals").status() == 404
  })
}
