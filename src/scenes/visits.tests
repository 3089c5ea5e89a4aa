// A technician's visit: closing a sampler, cleaning it, and the blanks on either side of that.
import tasks
import time
import server/scenarios { kill, start, wait }
import /src/lab {
  conflict_of, design_of, reload_list, scientist, shown_of, target, technician, told,
}
import /src/main { with_server }
import ./set_ups { pier_after_first_blank, pier_and_buoy_under_way, pier_on_first_order }

test "a closed sampler takes its closing blank, and samples again once it's reloaded"
    with scenarios {
  with_server(() => {
    lab.add_study("eels", design_of([target("ebb", 0, 5, 9)], rest_minutes: 30))
    var pier = lab.deploy("pier", 8)
    expect told(pier.run(pier.check_in())) == "wait resting"
    expect technician().post("/samplers/pier/close", "").json_at("owes_blank") == "true"

    blank = pier.check_in()
    expect told(blank) == "2 closing_blank pier2"
    expect told(pier.run(blank)) == "wait closed"
    expect shown_of("pier", "owes_blank") == "false"

    wait(30m)
    _ = lab.load("pier", ["pier7", "pier8"])
    expect told(pier.check_in()) == "3 sample pier7"
  })
}

test "a sampler that's reloaded just after it's closed still takes its closing blank"
    with scenarios {
  with_server(() => {
    var pier = pier_on_first_order()
    pier.remaining.remove(0)
    _ = pier.check_in((1, 1000), tide: "low")
    lab.close("pier")
    for _ in 0..each(1, 2) {
      shown = pier.reload(["d1", "d2", "d3", "d4"])
      expect shown.json_at("is_closing") == "false" and shown.json_at("owes_blank") == "true"
    }

    if each(false, true) {
      kill()
      start([])
    }

    first = pier.check_in()
    expect told(first) == "2 closing_blank d1"
    second = pier.run(first, 300)
    expect told(second) == "3 closing_blank d2"

    is_closed_again = each(false, true)
    if is_closed_again { lab.close("pier") }
    expect told(pier.run(second)) == if is_closed_again { "wait closed" } else { "4 sample d3" }
  })
}

test "a reload after a close holds samples back only while a blank is owed" with scenarios {
  with_server(() => {
    var pier = pier_on_first_order()
    lab.close("pier")
    _ = pier.reload(["c1", "c2", "c3", "c4"])
    expect told(pier.check_in()) == "confirm 1"
    expect told(pier.check_in((1, 0))) == "2 sample c1"

    again = pier.check_in()
    expect told(again) == "2 sample c1"
    expect told(pier.run(again)) == "3 sample c2"
  })
}

test "a closing blank rests after its first clog, if samples clogged just before it"
    with scenarios {
  with_server(() => {
    var pier = pier_and_buoy_under_way().0
    expect told(pier.report(1, "c1", 1000)) == "2 sample c2"
    expect told(pier.report(2, "c2", 100)) == "3 repeat c3"
    _ = pier.report(3, "c3", 100, tide: "low")
    with_rest = design_of([target("ebb", 0, 5, 6)], samples_per_blank: 4, rest_minutes: 60)
    expect scientist().put("/studies/eels/design", with_rest).status() == 200

    lab.close("pier")
    expect told(pier.check_in()) == "4 closing_blank c4"
    expect told(pier.report(4, "c4", 990)) == "wait resting"
    expect conflict_of(lab.clean("pier")) == "blank_owed"

    wait(1h)
    expect told(pier.check_in()) == "5 closing_blank c5"
  })
}

test "staff record a cleaning of any sampler, and a second in a row changes nothing"
    with scenarios {
  with_server(() => {
    lab.add_study("eels", design_of([target("ebb", 0, 5, 6)]))
    pier = lab.empty_sampler("pier")
    expect shown_of("pier", "cleanings") == "[]"
    expect shown_of("pier", "quarantine") == "null"
    expect pier.client.post("/samplers/pier/cleanings", "").status() == 403
    expect lab.clean("buoy").status() == 404
    if each(false, true) { _ = technician().delete("/samplers/pier/key") }

    began = Clock.now()
    first = lab.clean("pier")
    expect first.status() == 200 and first.int_at("cleanings.size") == 1
    expect first.int_at("cleanings.0.after_order") == 0 and first.text_at("cleanings.0.by") == "tom"
    expect time.parse(first.text_at("cleanings.0.cleaned_at")) is some(at)
      and began - 1s <= at <= Clock.now()

    wait(1h)
    kill()
    start([])
    again = scientist().post("/samplers/pier/cleanings", "")
    expect again.status() == 200 and again.body == first.body
  })
}

test "after a visit, a sampler starts with an opening blank, which needn't be read" with scenarios {
  with_server(() => {
    var pier = pier_after_first_blank()
    lab.close("pier")
    expect lab.clean("pier").status() == 200
    expect told(pier.check_in()) == "wait closed"
    _ = pier.reload(["d1"])
    expect told(pier.check_in()) == "wait last_cartridge_kept"

    _ = pier.reload(["d1", "d2", "d3"])
    expect told(pier.check_in()) == "4 opening_blank d1"
    again = pier.check_in((4, 0))
    expect told(again) == "5 opening_blank d1"
    expect told(pier.run(again)) == "6 sample d2"
  })
}

test "a sampler that's cleaned before its first order starts with a blank" with scenarios {
  with_server(() => {
    lab.add_study("eels", design_of([target("ebb", 0, 5, 6)]))
    var pier = lab.empty_sampler("pier")
    _ = lab.clean("pier")
    _ = pier.reload(["e1", "e2"])
    expect told(pier.check_in()) == "1 opening_blank e1"

    // Like any blank, it's sent again even after a close.
    lab.close("pier")
    expect told(pier.check_in()) == "1 opening_blank e1"
  })
}

test "an opening blank that clogs takes another visit, unless there's a third cartridge"
    with scenarios {
  with_server(() => {
    var pier = pier_and_buoy_under_way().0
    _ = pier.check_in((1, 0), tide: "low", naming: "c1")
    expect lab.clean("pier").status() == 200
    has_third = each(false, true)
    _ = if has_third { pier.reload(["d1", "d2", "d3"]) } else { pier.reload(["d1", "d2"]) }
    expect told(pier.check_in()) == "2 opening_blank d1"

    reply = pier.report(2, "d1", 300)
    if has_third {
      expect told(reply) == "3 opening_blank d2"
    } else {
      expect told(reply) == "wait last_cartridge_kept"
      expect reload_list().has("pier out 11")
    }
  })
}

test "a cleaning that races a check-in never comes just before a sample" with scenarios {
  with_server(() => {
    pier = pier_after_first_blank()
    replies = simulate(only: [], () => {
      tasks.map_index(2, at => if at == 0 { pier.check_in() } else { lab.clean("pier") })
    })

    ending = (told(replies[0]), replies[1].status())
    expect ending == ("4 sample c4", 409) or ending == ("4 opening_blank c4", 200)
  })
}

test "whatever fails, a cleaning that's sent twice is recorded once" with scenarios {
  with_server(() => {
    _ = pier_after_first_blank()
    replies = simulate(() => tasks.map_index(2, _ => lab.clean("pier")))
    for reply in replies {
      if reply.end is not :status(200) { continue }
      expect shown_of("pier", "cleanings") == reply.json_at("cleanings")
    }

    expect lab.clean("pier").int_at("cleanings.size") == 1
  })
}
