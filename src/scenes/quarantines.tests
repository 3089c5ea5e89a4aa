// Verdicts on blanks, and the quarantine that follows one that failed.
import tasks
import server/scenarios { kill, start }
import /src/lab {
  conflict_of, design_of, reload_list, scientist, shown_of, target, technician, told,
  uncovered_figure,
}
import /src/main { with_server }
import ./set_ups { pier_after_first_blank }

// Its blanks are on c3, c6 and c9, and none has been read.
fn pier_that_covered_the_study() -> lab.Device {
  var pier = pier_after_first_blank(), reply = pier.check_in()
  for _ in 0..6 { reply = pier.run(reply) }
  expect told(reply) == "wait no_gap"
  pier
}

// Lists their cartridges, with a * after each one that would end a quarantine.
fn unread_blanks() -> List<Text> {
  reply = technician().get("/studies/eels/unread-blanks")
  List.filled_by(reply.int_at("blanks.size"), at => {
    mark = if reply.json_at("blanks.{at}.would_release") == "true" { "*" } else { "" }
    "{reply.text_at("blanks.{at}.cartridge")}{mark}"
  })
}

test "a verdict needs a blank that ran, and a clean one a blank that ran in full" with scenarios {
  with_server(() => {
    lab.add_study("eels", design_of([target("ebb", 0, 5, 4)], samples_per_blank: 1))
    var pier = lab.deploy("pier", 4)
    blank = pier.run(pier.check_in())
    expect lab.judge("pier1", "failed").text_at("error") == "not_a_blank"
    expect lab.judge("pier2", "failed").text_at("error") == "unconfirmed"
    expect lab.judge("pier3", "failed").status() == 404

    expect told(pier.run(blank, 300)) == "3 blank pier3"
    expect lab.judge("pier2", "clean").text_at("error") == "blank_clogged"
    expect technician().put("/cartridges/pier2/verdict", `{"verdict":"failed"}`).status() == 403
    expect lab.judge("pier2", "failed").status() == 204
  })
}

test "a failed blank reopens the gap that its samples had filled" with scenarios {
  with_server(() => {
    lab.add_study("eels", design_of([target("ebb", 0, 5, 4)], samples_per_blank: 2))
    var pier = lab.deploy("pier", 9), reply = pier.check_in()
    for _ in 0..6 { reply = pier.run(reply) }
    expect told(reply) == "wait no_gap"
    expect scientist().get("/studies/eels/coverage").json_at("is_covered") == "true"

    expect lab.judge("pier6", "failed").status() == 204
    expect scientist().get("/studies/eels/coverage").int_at("uncovered.0.shortfall") == 4

    expect lab.judge("pier3", "clean").status() == 204
    coverage = scientist().get("/studies/eels/coverage")
    expect coverage.int_at("uncovered.0.shortfall") == 2
    expect coverage.json_at("uncovered.0.samples")
      == `{"counted":2,"verified":2,"contaminated":2,"clogged":0,"on_order":0,"struck":0}`
    expect told(pier.check_in()) == "wait quarantined"
    expect told(lab.deploy("buoy", 2).check_in()) == "1 sample buoy1"

    expect lab.judge("pier6", "clean").status() == 204
    expect scientist().get("/studies/eels/coverage").int_at("covered.0.samples.verified") == 4
  })
}

test "a failed blank stops its sampler, until the verdict is replaced" with scenarios {
  with_server(() => {
    var pier = pier_after_first_blank()
    _ = lab.judge("c3", "failed")
    expect shown_of("pier", "quarantine") == `"needs_cleaning"`
    expect reload_list() == ["pier needs_cleaning 3"]
    expect technician().get("/reloads").int_at("reloads.0.ready") == 9
    for tide in ["ebb", "low"] { expect told(pier.check_in(tide: tide)) == "wait quarantined" }

    _ = pier.reload(["c4", "c5", "c6", "c7", "c8", "c9", "c10", "c11", "c12"])
    pier.client = lab.with_key("pier", technician().post("/samplers/pier/key", ""))
    kill()
    start([])
    expect told(pier.check_in()) == "wait quarantined"

    _ = lab.judge("c3", "clean")
    expect shown_of("pier", "quarantine") == "null" and reload_list() == []
    expect told(pier.check_in()) == "4 sample c4"
  })
}

test "a sampler that's quarantined in mid-sample takes a closing blank, which can release it"
    with scenarios {
  with_server(() => {
    var pier = pier_after_first_blank()
    expect told(pier.check_in()) == "4 sample c4"
    _ = lab.judge("c3", "failed")
    expect told(pier.check_in()) == "confirm 4"
    expect conflict_of(lab.clean("pier")) == "unconfirmed"

    expect lab.confirm_by_hand("pier", 4, 1000).status() == 204
    expect conflict_of(lab.clean("pier")) == "blank_owed"
    pier.remaining.remove(0)
    blank = pier.check_in()
    expect told(blank) == "5 closing_blank c5"
    expect conflict_of(lab.clean("pier")) == "unconfirmed"
    expect told(pier.run(blank)) == "wait quarantined"

    _ = lab.judge("c5", "clean")
    expect shown_of("pier", "quarantine") == "null"
    expect uncovered_figure("counted") == 1 and uncovered_figure("verified") == 1
    expect told(pier.check_in()) == "6 sample c6"
  })
}

test "a quarantine goes by the orders, and not by when the verdicts arrived" with scenarios {
  with_server(() => {
    var pier = pier_after_first_blank()
    expect lab.clean("pier").json_at("quarantine") == "null"
    blank = pier.check_in()
    expect told(blank) == "4 opening_blank c4"
    expect told(pier.run(blank, tide: "low")) == "wait no_gap"

    for (label, verdict, stage) in [
      ("c3", "failed", `"needs_verdict"`),
      ("c4", "failed", `"needs_cleaning"`),
      ("c3", "clean", `"needs_cleaning"`),
    ] {
      _ = lab.judge(label, verdict)
      expect shown_of("pier", "quarantine") == stage
    }

    expect uncovered_figure("counted") == 2 and uncovered_figure("verified") == 2
  })
}

test "a cleaned sampler runs a full opening blank, and stays in quarantine until it's read"
    with scenarios {
  with_server(() => {
    var pier = pier_after_first_blank()
    _ = lab.judge("c3", "failed")
    for _ in 0..2 {
      shown = lab.clean("pier")
      expect shown.status() == 200 and shown.json_at("owes_blank") == "false"
      expect shown.int_at("cleanings.size") == 1 and shown.int_at("cleanings.0.after_order") == 3
      expect shown.text_at("cleanings.0.by") == "tom"
      expect shown.text_at("quarantine") == "needs_blank"
    }

    expect reload_list() == []
    first = pier.check_in(salinity: none)
    expect told(first) == "4 opening_blank c4"
    second = pier.run(first, 300)
    expect told(second) == "5 opening_blank c5"
    expect told(pier.run(second)) == "wait quarantined"
    expect shown_of("pier", "quarantine") == `"needs_verdict"`
    expect technician().get("/studies/eels/unread-blanks").json_at("blanks")
      == `[{"sampler":"pier","order":5,"cartridge":"c5","would_release":true}]`

    _ = lab.judge("c5", "clean")
    expect told(pier.check_in()) == "6 sample c6"
    expect uncovered_figure("contaminated") == 2
  })
}

test "unread blanks that would end a quarantine come first, and the rest by sampler and order"
    with scenarios {
  with_server(() => {
    pier = pier_that_covered_the_study()
    expect pier.client.get("/studies/eels/unread-blanks").status() == 403
    expect technician().get("/studies/seals/unread-blanks").status() == 404
    expect unread_blanks() == ["c3", "c6", "c9"]
    _ = lab.judge("c6", "failed")
    expect unread_blanks() == ["c9*", "c3"]

    // A retired sampler's blank is listed, but not one that clogged.
    var buoy = lab.deploy("buoy", 4)
    _ = lab.clean("buoy")
    _ = buoy.run(buoy.run(buoy.check_in(), 300), tide: "low")
    _ = technician().delete("/samplers/buoy/key")
    expect unread_blanks() == ["c9*", "buoy2", "c3"]
    _ = lab.judge("buoy1", "failed")
    expect unread_blanks() == ["buoy2*", "c9*", "c3"]
  })
}

test "a sampler that needs cleaning is listed in a covered study, until it's retired"
    with scenarios {
  with_server(() => {
    _ = pier_that_covered_the_study()
    _ = lab.judge("c6", "failed")
    _ = lab.judge("c3", "clean")
    _ = lab.empty_sampler("buoy")
    expect reload_list() == ["pier needs_cleaning 9", "buoy out 12"]

    smaller = design_of([target("ebb", 0, 5, 4)], samples_per_blank: 2)
    _ = scientist().put("/studies/eels/design", smaller)
    expect scientist().get("/studies/eels/coverage").json_at("is_covered") == "true"
    expect reload_list() == ["pier needs_cleaning 9"]

    _ = technician().delete("/samplers/pier/key")
    expect reload_list() == []
  })
}

test "a check-in that races a failed verdict starts no sample after it" with scenarios {
  with_server(() => {
    pier = pier_after_first_blank()
    replies = simulate(only: [], () => tasks.map_index(2, at => {
      if at == 0 { pier.check_in() } else { lab.judge("c3", "failed") }
    }))

    heard = (told(replies[0]), told(pier.check_in()))
    expect heard == ("4 sample c4", "confirm 4")
      or heard == ("wait quarantined", "wait quarantined")
  })
}
