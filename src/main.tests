// These scenes run the real server on a simulated network, disk and clock.
import json
import server/access_test { Customer }
import server/request_search
import server/scenarios { anonymous, day, kill, move_clock, start, wait }
import ./lab {
  conflict_of, design_of, scientist, shown_of, target, technician, told, uncovered_figure,
}
import ./scenes/set_ups { pier_and_buoy_under_way, pier_on_first_order }
import ./season

pub fn with_server(scene: fn()) { scenarios.run(main, settings: lab.staff_settings, scene) }

test "a sampler with a bad probe still reports, and takes its closing blank" with scenarios {
  with_server(() => {
    var pier = pier_on_first_order()
    pier.remaining.remove(0)
    reply = pier.check_in_at("null", (1, 1000))
    expect reply.status() == 200
    expect reply.text_at("receipt") == "recorded" and told(reply) == "wait no_reading"
    expect uncovered_figure("counted") == 1

    for salinity in ["-0.01", "101", `"two"`, `""`] {
      expect told(pier.check_in_at(salinity)) == "wait no_reading"
    }

    for readings in [
      json.object(),
      json.object().put("tide", "ebb"),
      json.object().put("salinity", 2),
      json.object().raw("tide", "null").put("salinity", 2),
    ] {
      expect told(pier.check_in_with(readings)) == "wait no_reading"
    }

    lab.close("pier")
    has_tide = each(true, false)
    blank = if has_tide { pier.check_in_at(each("null", "101")) } else { pier.check_in(tide: none) }
    expect told(blank) == "2 closing_blank c2"

    kill()
    start([])
    shown = scientist().get("/cartridges/c2")
    if has_tide {
      expect shown.text_at("tide") == "ebb" and not shown.contains("salinity")
    } else {
      expect shown.json_at("salinity") == "2.000" and not shown.contains("tide")
    }
  })
}

test "a salinity is cut to three decimal places" with scenarios {
  with_server(() => {
    var pier = pier_on_first_order()
    pier.remaining.remove(0)
    reply = pier.check_in_at("4.9996", (1, 1000))
    expect reply.status() == 200 and told(reply) == "2 sample c2"
    expect scientist().get("/cartridges/c2").json_at("salinity") == "4.999"
    for salinity in ["4.9991", `"4.999"`] {
      expect told(pier.check_in_at(salinity)) == "2 sample c2"
    }

    expect told(pier.check_in_at("null")) == "confirm 2"
  })
}

test "a wrong type, an unknown tide, an odd volume or an odd band is refused" with scenarios {
  with_server(() => {
    pier = pier_on_first_order()
    for salinity in ["true", "[2]", `{}`] {
      reply = pier.check_in_at(salinity, (1, 1000))
      expect reply.status() == 400 and reply.text_at("message") == "salinity: must be a number"
    }

    expect pier.check_in((1, 1000), tide: "slack").status() == 400
    expect pier.check_in((1, -1)).status() == 400
    expect uncovered_figure("counted") == 0

    for bound in ["4.9996", "101", "null"] {
      design = design_of([target("ebb", 0, 77, 6).replace("77", bound)])
      expect scientist().put("/studies/eels/design", design).status() == 400
    }
  })
}

test "no rest runs from an order that's over a minute ahead of the clock" with scenarios {
  with_server(() => {
    fast_by = each(365 * day, 70s, 30s)
    move_clock(fast_by)
    var pier = pier_and_buoy_under_way(rest_minutes: 60).0
    expect told(pier.report(1, "c1", 1000)) == "wait resting"
    ordered_at = scientist().get("/cartridges/c1").text_at("ordered_at")

    move_clock(-fast_by)
    expect scientist().get("/cartridges/c1").text_at("ordered_at") == ordered_at
    if fast_by == 30s {
      expect told(pier.check_in()) == "wait resting"
    } else {
      expect told(pier.check_in()) == "2 sample c2"
      expect told(pier.report(2, "c2", 1000)) == "wait resting"
    }
  })
}

test "a clock that's put right frees a gap, and holds up no closing blank" with scenarios {
  with_server(() => {
    move_clock(365 * day)
    var devices = pier_and_buoy_under_way(needed: 1)
    edit pier = devices.0
    expect told(devices.1.check_in()) == "wait no_gap"

    move_clock(-365 * day)
    expect uncovered_figure("on_order") == 0
    expect told(pier.check_in()) == "confirm 1"
    expect conflict_of(lab.load("buoy", ["c1"])) == "cartridge_reserved"
    expect told(devices.1.check_in()) == "1 sample b1"

    lab.close("pier")
    reply = pier.report(1, "c1", 1000)
    expect reply.text_at("receipt") == "recorded" and told(reply) == "2 closing_blank c2"
    expect scientist().get("/studies/eels/coverage").int_at("covered.0.samples.counted") == 1

    move_clock(365 * day)
    _ = pier.report(2, "c2", 100)
    expect told(pier.report(3, "c3", 100)) == "4 closing_blank c4"
    move_clock(-365 * day)
    expect told(pier.report(4, "c4", 100)) == "5 closing_blank c5"
  })
}

test "a clock that's put right ends a jammed sampler's hour" with scenarios {
  with_server(() => {
    move_clock(365 * day)
    pier = pier_and_buoy_under_way().0
    expect pier.jam() == "wait resting"
    move_clock(-365 * day)
    expect told(pier.check_in()) == "6 sample c1"
    expect pier.jam() == "wait resting"
  })
}

test "a misread label or salinity loses neither the report nor the closing blank" with scenarios {
  with_server(() => {
    var pier = pier_and_buoy_under_way().0
    lab.close("pier")
    pier.remaining = ["C2", "c3", "c3", "", "c4"]
    reply =
      pier.check_in_with(json.object().put("tide", "ebb").put("salinity", "NaN"), (1, 1000), "c1")
    expect reply.status() == 200
    expect reply.text_at("receipt") == "recorded" and told(reply) == "2 closing_blank c3"
    expect not scientist().get("/cartridges/c3").contains("salinity")
    expect shown_of("pier", "ready") == `["c4"]`
    expect shown_of("pier", "missing") == `["c2","c5","c6"]`
  })
}

test "no text that a sampler misreads costs it a report, a cartridge or its closing blank" (
  misread: List<Text>,
  repeated: List<u8>,
  salinity: Text,
) with scenarios {
  with_server(() => {
    var pier = pier_and_buoy_under_way().0
    lab.close("pier")
    unused: List<Text> = ["c2", "c3", "c4", "c5", "c6"]
    extra = misread + repeated.map(pick => unused[pick % 5])
    pier.remaining = extra.first_items(1000 - unused.size) + unused

    reply = pier.check_in_at(json.quote(salinity), (1, 1000))
    expect reply.status() == 200
    expect reply.text_at("receipt") == "recorded" and told(reply) == "2 closing_blank c2"
    expect shown_of("pier", "ready") == `["c3","c4","c5","c6"]`
  })
}

test "a list that's too long or of the wrong type is refused, as is a bad label elsewhere"
    with scenarios {
  with_server(() => {
    pier = pier_and_buoy_under_way().0
    for body in [
      `{"remaining": ["c1", 5]}`,
      `{"remaining": ["c1", null]}`,
      `{"remaining": "c1"}`,
      `{"remaining": [], "depth": 3}`,
      `{}`,
    ] {
      expect pier.client.post("/samplers/pier/check-ins", body).status() == 400
    }

    expect pier.check_in((1, 1000), naming: "C1").status() == 400
    expect lab.load("pier", ["C2", "c3"]).status() == 400
    for (size, status) in [(1001, 400), (1000, 200)] {
      remaining = List.filled(size, Text(each("c1", "D4")))
      expect lab.Device { ..pier, remaining }.check_in().status() == status
    }
  })
}

test "a request whose body says the opposite is refused, and changes nothing" with scenarios {
  with_server(() => {
    var pier = pier_and_buoy_under_way().0
    _ = pier.report(1, "c1", 300, tide: "low")
    for (client, status) in [(anonymous(), 401), (technician(), 403), (scientist(), 400)] {
      expect client.put("/cartridges/c1/acceptance", `{"accepted": false}`).status() == status
    }

    expect uncovered_figure("clogged") == 1
    expect scientist().put("/cartridges/c1/acceptance", `{}`).status() == 204
    expect scientist().put("/cartridges/c1/strike", `{"struck": false}`).status() == 400
    expect uncovered_figure("counted") == 1

    expect technician().post("/samplers/pier/close", `{"is_closing": false}`).status() == 400
    expect shown_of("pier", "is_closing") == "false"
    expect technician().call("DELETE", "/samplers/pier/key", `{"retire": false}`).status() == 400
    expect pier.check_in(tide: "low").status() == 200

    last_month = `{"cleaned_at": "2026-12-01T00:00:00Z"}`
    expect technician().post("/samplers/buoy/cleanings", last_month).status() == 400
    expect shown_of("buoy", "cleanings") == "[]"
  })
}

test "a route that takes no body takes an empty object, and nothing else of any content type"
    with scenarios {
  with_server(() => {
    var pier = pier_and_buoy_under_way().0
    _ = pier.report(1, "c1", 300, tide: "low")
    body_type = each(scenarios.BodyType.json, :form, :text)
    empty = each("", `{}`, " \{ }\n")
    for (method, path, status) in [
      ("PUT", "/cartridges/c1/acceptance", 204),
      ("PUT", "/cartridges/c1/strike", 204),
      ("DELETE", "/cartridges/c1/strike", 204),
      ("POST", "/samplers/pier/close", 200),
      ("POST", "/samplers/buoy/cleanings", 200),
      ("POST", "/samplers/buoy/key", 200),
      ("DELETE", "/samplers/buoy/key", 204),
    ] {
      expect pier.client.call(method, path, "really=false", body_type).status() == 403
      refused = scientist().call(method, path, "really=false", body_type)
      expect refused.status() == 400 and refused.contains("takes no body")
      expect scientist().call(method, path, empty, body_type).status() == status
    }
  })
}

// This asks the server for its routes, so it covers those that are added later.
test "no route that writes ignores a body that it doesn't understand" with scenarios {
  with_server(() => {
    var pier = pier_and_buoy_under_way().0
    _ = pier.report(1, "c1", 1000)
    rows = scenarios.stored_rows()
    bodies = [`{"really": false}`, `{"really": null}`, "false", "null", "[]", `""`, `{}{}`, " "]
    for (method, pattern) in scenarios.served_routes() {
      if method == "GET" { continue }
      path = pattern
        .replace(":study", "eels")
        .replace(":sampler", "pier")
        .replace(":cartridge", "c1")
        .replace(":number", "2")
      client = if path.ends_with("check-ins") { pier.client } else { scientist() }
      for body in bodies {
        expect (path, body, client.call(method, path, body).status()) == (path, body, 400)
        expect anonymous().call(method, path, body).status() == 401
      }
    }

    expect scenarios.stored_rows() == rows
  })
}

test "an order that the clock catches up with holds its gap, and is sent again" with scenarios {
  with_server(() => {
    move_clock(3h)
    (pier, buoy) = pier_and_buoy_under_way(needed: 1)
    move_clock(-3h)
    expect uncovered_figure("on_order") == 0
    expect told(pier.check_in()) == "confirm 1"

    wait(3h)
    expect uncovered_figure("on_order") == 1
    expect told(pier.check_in()) == "1 sample c1"
    expect told(buoy.check_in()) == "wait no_gap"

    wait(13h)
    expect told(buoy.check_in()) == "1 sample b1"
  })
}

test "a body that isn't wanted is refused before a missing row or a conflict" with scenarios {
  with_server(() => {
    _ = pier_and_buoy_under_way()
    for path in ["/samplers/weir/close", "/samplers/pier/cleanings"] {
      expect technician().post(path, `{"x": 1}`).status() == 400
    }

    expect technician().post("/samplers/weir/close", `{}`).status() == 404
    expect conflict_of(technician().post("/samplers/pier/cleanings", `{}`)) == "unconfirmed"
  })
}

// Takes a sampler through two clogs, a sample and a blank, and leaves an order open, so that the
// two tests below have a request that works for each route.
fn set_up_customer(name: Str) -> Customer {
  design = design_of([target("ebb", 0, 5, 3)], samples_per_blank: 1)
  lab.add_study(name, design)
  _ = scientist().put("/studies/{name}/design", design)
  var device = lab.deploy(name, 8, study: name)
  _ = lab.register("{name}-spare", name, 2)
  _ = lab.clean("{name}-spare")
  lab.close("{name}-spare")
  _ = technician().delete("/samplers/{name}-spare/key")
  _ = technician().post("/samplers/{name}-spare/key", "")
  var reply = device.check_in()
  for volume_ml in [950, 950, 1000, 1000] { reply = device.run(reply, volume_ml) }
  _ = lab.judge("{name}4", "clean")
  _ = lab.accept("{name}1")
  _ = lab.restore("{name}3")
  _ = lab.strike("{name}3")
  _ = lab.confirm_by_hand(name, 5, 0)
  _ = device.check_in()

  Customer {
    people: [device.client],
    staff: [scientist(), technician()],
    staff_only: ["/* except /samplers/:sampler/check-ins /healthz"],
    refused: [(technician(), "POST PUT DELETE /studies/* /cartridges/*")],
  }
}

test "each route refuses those who may not use it" with scenarios {
  set_time_limit(5m)
  access_test.run(with_server, set_up_customer)
}

test "no sequence of requests breaks a rule" (seed: request_search.Seed) with scenarios {
  set_time_limit(120s)
  request_search.run(with_server, seed, set_up_customer)
}

test "a random season keeps the spec's rules" (_seed: request_search.Seed) with scenarios {
  set_time_limit(5m)
  with_server(() => season.play(steps: 300))
}
