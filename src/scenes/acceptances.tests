// Short samples that a scientist accepts.
import tasks
import server/scenarios { day, kill, start, wait }
import /src/lab {
  conflict_of, design_of, reload_list, scientist, shown_of, target, technician, told,
  uncovered_figure,
}
import /src/main { with_server }
import ./set_ups { pier_after_short_sample, pier_and_buoy_under_way }

test "a short sample that a scientist accepts is a full one from then on" with scenarios {
  with_server(() => {
    var pier = pier_after_short_sample()
    expect uncovered_figure("clogged") == 1 and uncovered_figure("counted") == 0
    for _ in 0..2 { expect lab.accept("c1").status() == 204 }

    for _ in 0..2 {
      expect uncovered_figure("clogged") == 0
        and uncovered_figure("counted") == 1
        and shown_of("pier", "owes_blank") == "true"
      expect scientist().get("/studies/eels/coverage").int_at("uncovered.0.shortfall") == 2
      shown = scientist().get("/cartridges/c1")
      expect shown.text_at("status") == "full" and shown.int_at("filtered_ml") == 950
      expect shown.json_at("accepted") == "true" and shown.text_at("cleanliness") == "unverified"
      kill()
      start([])
    }

    again = pier.check_in((1, 950))
    expect again.text_at("receipt") == "already_recorded" and told(again) == "2 sample c2"
    expect told(pier.run(again)) == "3 blank c3"
  })
}

test "a sample that's accepted late is judged by the blank that followed it" with scenarios {
  with_server(() => {
    var pier = pier_after_short_sample(), reply = pier.check_in()
    for (words, tide) in [("2 repeat c2", "ebb"), ("3 sample c3", "ebb"), ("4 blank c4", "low")] {
      expect told(reply) == words
      reply = pier.run(reply, tide: tide)
    }

    _ = lab.judge("c4", "clean")
    wait(30 * day)
    expect lab.accept("c1").status() == 204
    coverage = scientist().get("/studies/eels/coverage")
    expect coverage.int_at("covered.0.samples.counted") == 3
    expect coverage.int_at("covered.0.samples.verified") == 3
    expect coverage.json_at("is_covered") == "true" and shown_of("pier", "owes_blank") == "false"
    expect told(pier.check_in()) == "wait no_gap"

    _ = lab.judge("c4", "failed")
    expect uncovered_figure("counted") == 0 and uncovered_figure("contaminated") == 3
  })
}

test "a repeat isn't sent again once an acceptance has filled its gap" with scenarios {
  with_server(() => {
    pier = pier_after_short_sample()
    smaller = design_of([target("ebb", 0, 5, 1)], samples_per_blank: 2)
    _ = scientist().put("/studies/eels/design", smaller)
    expect told(pier.check_in()) == "2 repeat c2"
    expect lab.accept("c1").status() == 204
    expect told(pier.check_in()) == "confirm 2"
    expect told(pier.check_in((2, 0))) == "3 blank c2"
  })
}

test "an accepted sample can be struck, and outlasts a new design" with scenarios {
  with_server(() => {
    _ = pier_after_short_sample()
    expect conflict_of(lab.strike("c1")) == "not_a_full_sample"
    expect lab.accept("c1").status() == 204 and lab.strike("c1").status() == 204
    for _ in 0..2 {
      expect uncovered_figure("struck") == 1
        and uncovered_figure("counted") == 0
        and uncovered_figure("clogged") == 0
      expect lab.accept("c1").status() == 204
    }

    expect lab.restore("c1").status() == 204
    larger = design_of([target("ebb", 0, 5, 3)], samples_per_blank: 2).replace("1000", "2000")
    expect scientist().put("/studies/eels/design", larger).status() == 200
    expect uncovered_figure("counted") == 1
  })
}

test "a closed sampler takes a closing blank for a sample that's accepted" with scenarios {
  with_server(() => {
    var pier = pier_after_short_sample()
    lab.close("pier")
    expect told(pier.check_in()) == "wait closed"
    is_reloaded = each(false, true)
    if is_reloaded { _ = pier.reload(["c2", "c3", "c4"]) }

    expect lab.accept("c1").status() == 204
    blank = pier.check_in()
    expect told(blank) == "2 closing_blank c2"
    expect told(pier.run(blank)) == if is_reloaded { "3 sample c3" } else { "wait closed" }
  })
}

test "only a scientist accepts, and only a sample that clogged after some water" with scenarios {
  with_server(() => {
    var pier = pier_after_short_sample()
    for client in [technician(), pier.client] {
      expect client.put("/cartridges/c1/acceptance", "").status() == 403
    }

    expect lab.accept("c12").status() == 404
    expect told(pier.check_in()) == "2 repeat c2"
    expect conflict_of(lab.accept("c2")) == "not_a_short_sample"
    expect lab.confirm_by_hand("pier", 2, 0).status() == 204
    expect conflict_of(lab.accept("c2")) == "not_a_short_sample"

    repeat = pier.check_in()
    expect told(repeat) == "3 repeat c3"
    _ = pier.run(repeat, tide: "low")
    lab.close("pier")
    blank = pier.check_in()
    expect told(blank) == "4 closing_blank c4"
    _ = pier.run(blank, 400)
    for label in ["c3", "c4"] {
      expect conflict_of(lab.accept(label)) == "not_a_short_sample"
    }

    expect not scientist().get("/samplers/pier/orders").contains("accepted")
    expect uncovered_figure("counted") == 1 and uncovered_figure("clogged") == 2
  })
}

test "a short sample isn't accepted if a cleaning came before its blank" with scenarios {
  with_server(() => {
    var pier = pier_after_short_sample()
    expect lab.clean("pier").status() == 200
    expect conflict_of(lab.accept("c1")) == "cleaned_before_blank"

    // The opening blank can't vouch for it, though a later clog is accepted as usual.
    _ = pier.run(pier.run(pier.check_in()), 1, tide: "low")
    _ = lab.judge("c2", "clean")
    expect conflict_of(lab.accept("c1")) == "cleaned_before_blank"
    expect lab.accept("c3").status() == 204
    expect uncovered_figure("counted") == 1 and uncovered_figure("clogged") == 1
    expect conflict_of(lab.clean("pier")) == "blank_owed"
  })
}

test "a short sample is accepted after a visit, if a full blank came before the cleaning"
    with scenarios {
  with_server(() => {
    var pier = pier_after_short_sample()
    _ = pier.run(pier.check_in(), tide: "low")
    lab.close("pier")
    expect told(pier.run(pier.check_in())) == "wait closed"
    expect lab.clean("pier").status() == 200
    _ = pier.reload([])
    expect lab.accept("c1").status() == 204
    expect uncovered_figure("counted") == 2 and shown_of("pier", "owes_blank") == "false"
  })
}

test "a short sample isn't accepted until its sampler has a cartridge for the blank"
    with scenarios {
  with_server(() => {
    var pier = pier_after_short_sample()
    _ = pier.reload([])
    expect conflict_of(lab.accept("c1")) == "blank_owed"
    expect uncovered_figure("clogged") == 1 and shown_of("pier", "owes_blank") == "false"

    _ = pier.reload(["d1"])
    expect lab.accept("c1").status() == 204
    blank = pier.check_in()
    expect told(blank) == "2 closing_blank d1"
    expect told(pier.run(blank, 10)) == "wait empty"
    expect lab.accept("c1").status() == 204
  })
}

test "a retired sampler needs a cartridge for the blank before its short sample is accepted"
    with scenarios {
  with_server(() => {
    var pier = pier_and_buoy_under_way().0
    _ = pier.report(1, "c1", 990, tide: "low")
    _ = pier.reload([])
    expect technician().delete("/samplers/pier/key").status() == 204
    expect conflict_of(lab.accept("c1")) == "blank_owed"

    _ = pier.reload(["d1"])
    expect lab.accept("c1").status() == 204 and uncovered_figure("counted") == 1
    expect not reload_list().any(row => row.starts_with("pier"))
    expect conflict_of(lab.load("pier", [])) == "blank_owed"

    pier.client = lab.with_key("pier", technician().post("/samplers/pier/key", ""))
    expect told(pier.check_in()) == "2 closing_blank d1"
  })
}

test "a short sample is accepted if its sampler's last cartridge has gone to a blank it owes"
    with scenarios {
  with_server(() => {
    var pier = pier_after_short_sample()
    _ = pier.reload(["d1", "d2"])
    blank = pier.run(pier.check_in())
    expect told(blank) == "3 closing_blank d2"
    if each(false, true) { _ = pier.run(blank, 10) }
    expect lab.accept("c1").status() == 204 and uncovered_figure("counted") == 2
  })
}

test "of an acceptance and a cleaning or an emptying that race, just one goes through"
    with scenarios {
  with_server(() => {
    _ = pier_after_short_sample()
    is_cleaning = each(true, false)
    replies = simulate(only: [], () => tasks.map_index(2, at => {
      if at == 0 { return lab.accept("c1") }
      if is_cleaning { lab.clean("pier") } else { lab.load("pier", []) }
    }))

    ending = (replies[0].status(), replies[1].status(), uncovered_figure("counted"))
    expect ending == (204, 409, 1) or ending == (409, 200, 0)
  })
}

test "a check-in that races an acceptance starts no repeat after it" with scenarios {
  with_server(() => {
    pier = pier_after_short_sample()
    _ = scientist().put("/studies/eels/design", design_of([target("ebb", 0, 5, 1)]))
    replies = simulate(only: [], () => {
      tasks.map_index(2, at => if at == 0 { pier.check_in() } else { lab.accept("c1") })
    })

    heard = (told(replies[0]), told(pier.check_in()))
    expect heard == ("2 repeat c2", "confirm 2") or heard == ("2 blank c2", "2 blank c2")
  })
}

test "whatever fails, an acceptance that's sent twice is kept, and counts once" with scenarios {
  with_server(() => {
    _ = pier_after_short_sample()
    replies = simulate(() => tasks.map_index(2, _ => lab.accept("c1")))
    if replies.any(reply => reply.end is :status(204)) { expect uncovered_figure("counted") == 1 }

    expect lab.accept("c1").status() == 204
    expect uncovered_figure("counted") == 1 and uncovered_figure("clogged") == 0
    expect scientist().get("/cartridges/c1").int_at("filtered_ml") == 950
  })
}
