// Bad readings and misread labels, which a check-in puts up with, and bodies that are refused.
import json
import server/scenarios { anonymous, kill, start }
import /src/lab {
  conflict_of, design_of, scientist, shown_of, target, technician, told, uncovered_figure,
}
import /src/main { with_server }
import ./set_ups { pier_and_buoy_under_way, pier_on_first_order }

test "a sampler with a bad probe still reports, and takes its closing blank" with scenarios {
  with_server(() => {
    var pier = pier_on_first_order()
    pier.remaining.remove(0)
    reply = pier.check_in_at("null", (1, 1000))
    expect reply.status() == 200
    expect reply.text_at("receipt") == "recorded" and told(reply) == "wait no_reading"
    expect uncovered_figure("counted") == 1

    for salinity in ["-0.01", "101", `"two"`, `""`] {
      expect told(pier.check_in_at(salinity)) == "wait no_reading"
    }

    for readings in [
      json.object(),
      json.object().put("tide", "ebb"),
      json.object().put("salinity", 2),
      json.object().raw("tide", "null").put("salinity", 2),
    ] {
      expect told(pier.check_in_with(readings)) == "wait no_reading"
    }

    lab.close("pier")
    has_tide = each(true, false)
    blank = if has_tide { pier.check_in_at(each("null", "101")) } else { pier.check_in(tide: none) }
    expect told(blank) == "2 closing_blank c2"

    kill()
    start([])
    shown = scientist().get("/cartridges/c2")
    if has_tide {
      expect shown.text_at("tide") == "ebb" and not shown.contains("salinity")
    } else {
      expect shown.json_at("salinity") == "2.000" and not shown.contains("tide")
    }
  })
}

test "a salinity is cut to three decimal places" with scenarios {
  with_server(() => {
    var pier = pier_on_first_order()
    pier.remaining.remove(0)
    reply = pier.check_in_at("4.9996", (1, 1000))
    expect reply.status() == 200 and told(reply) == "2 sample c2"
    expect scientist().get("/cartridges/c2").json_at("salinity") == "4.999"
    for salinity in ["4.9991", `"4.999"`] {
      expect told(pier.check_in_at(salinity)) == "2 sample c2"
    }

    expect told(pier.check_in_at("null")) == "confirm 2"
  })
}

test "a misread label or salinity loses neither the report nor the closing blank" with scenarios {
  with_server(() => {
    var pier = pier_and_buoy_under_way().0
    lab.close("pier")
    pier.remaining = ["C2", "c3", "c3", "", "c4"]
    reply =
      pier.check_in_with(json.object().put("tide", "ebb").put("salinity", "NaN"), (1, 1000), "c1")
    expect reply.status() == 200
    expect reply.text_at("receipt") == "recorded" and told(reply) == "2 closing_blank c3"
    expect not scientist().get("/cartridges/c3").contains("salinity")
    expect shown_of("pier", "ready") == `["c4"]`
    expect shown_of("pier", "missing") == `["c2","c5","c6"]`
  })
}

test "no text that a sampler misreads costs it a report, a cartridge or its closing blank" (
  misread: List<Text>,
  repeated: List<u8>,
  salinity: Text,
) with scenarios {
  with_server(() => {
    var pier = pier_and_buoy_under_way().0
    lab.close("pier")
    unused: List<Text> = ["c2", "c3", "c4", "c5", "c6"]
    extra = misread + repeated.map(pick => unused[pick % 5])
    pier.remaining = extra.first_items(1000 - unused.size) + unused

    reply = pier.check_in_at(json.quote(salinity), (1, 1000))
    expect reply.status() == 200
    expect reply.text_at("receipt") == "recorded" and told(reply) == "2 closing_blank c2"
    expect shown_of("pier", "ready") == `["c3","c4","c5","c6"]`
  })
}

test "a wrong type, an unknown tide, an odd volume or an odd band is refused" with scenarios {
  with_server(() => {
    pier = pier_on_first_order()
    for salinity in ["true", "[2]", `{}`] {
      reply = pier.check_in_at(salinity, (1, 1000))
      expect reply.status() == 400 and reply.text_at("message") == "salinity: must be a number"
    }

    expect pier.check_in((1, 1000), tide: "slack").status() == 400
    expect pier.check_in((1, -1)).status() == 400
    expect uncovered_figure("counted") == 0

    for bound in ["4.9996", "101", "null"] {
      design = design_of([target("ebb", 0, 77, 6).replace("77", bound)])
      expect scientist().put("/studies/eels/design", design).status() == 400
    }
  })
}

test "a list that's too long or of the wrong type is refused, as is a bad label elsewhere"
    with scenarios {
  with_server(() => {
    pier = pier_and_buoy_under_way().0
    for body in [
      `{"remaining": ["c1", 5]}`,
      `{"remaining": ["c1", null]}`,
      `{"remaining": "c1"}`,
      `{"remaining": [], "depth": 3}`,
      `{}`,
    ] {
      expect pier.client.post("/samplers/pier/check-ins", body).status() == 400
    }

    expect pier.check_in((1, 1000), naming: "C1").status() == 400
    expect lab.load("pier", ["C2", "c3"]).status() == 400
    for (size, status) in [(1001, 400), (1000, 200)] {
      remaining = List.filled(size, Text(each("c1", "D4")))
      expect lab.Device { ..pier, remaining }.check_in().status() == status
    }
  })
}

test "a request whose body says the opposite is refused, and changes nothing" with scenarios {
  with_server(() => {
    var pier = pier_and_buoy_under_way().0
    _ = pier.report(1, "c1", 300, tide: "low")
    for (client, status) in [(anonymous(), 401), (technician(), 403), (scientist(), 400)] {
      expect client.put("/cartridges/c1/acceptance", `{"accepted": false}`).status() == status
    }

    expect uncovered_figure("clogged") == 1
    expect scientist().put("/cartridges/c1/acceptance", `{}`).status() == 204
    expect scientist().put("/cartridges/c1/strike", `{"struck": false}`).status() == 400
    expect uncovered_figure("counted") == 1

    expect technician().post("/samplers/pier/close", `{"is_closing": false}`).status() == 400
    expect shown_of("pier", "is_closing") == "false"
    expect technician().call("DELETE", "/samplers/pier/key", `{"retire": false}`).status() == 400
    expect pier.check_in(tide: "low").status() == 200

    last_month = `{"cleaned_at": "2026-12-01T00:00:00Z"}`
    expect technician().post("/samplers/buoy/cleanings", last_month).status() == 400
    expect shown_of("buoy", "cleanings") == "[]"
  })
}

test "a route that takes no body takes an empty object, and nothing else of any content type"
    with scenarios {
  with_server(() => {
    var pier = pier_and_buoy_under_way().0
    _ = pier.report(1, "c1", 300, tide: "low")
    body_type = each(scenarios.BodyType.json, :form, :text)
    empty = each("", `{}`, " \{ }\n")
    for (method, path, status) in [
      ("PUT", "/cartridges/c1/acceptance", 204),
      ("PUT", "/cartridges/c1/strike", 204),
      ("DELETE", "/cartridges/c1/strike", 204),
      ("POST", "/samplers/pier/close", 200),
      ("POST", "/samplers/buoy/cleanings", 200),
      ("POST", "/samplers/buoy/key", 200),
      ("DELETE", "/samplers/buoy/key", 204),
    ] {
      expect pier.client.call(method, path, "really=false", body_type).status() == 403
      refused = scientist().call(method, path, "really=false", body_type)
      expect refused.status() == 400 and refused.contains("takes no body")
      expect scientist().call(method, path, empty, body_type).status() == status
    }
  })
}

test "a body that isn't wanted is refused before a missing row or a conflict" with scenarios {
  with_server(() => {
    _ = pier_and_buoy_under_way()
    for path in ["/samplers/weir/close", "/samplers/pier/cleanings"] {
      expect technician().post(path, `{"x": 1}`).status() == 400
    }

    expect technician().post("/samplers/weir/close", `{}`).status() == 404
    expect conflict_of(technician().post("/samplers/pier/cleanings", `{}`)) == "unconfirmed"
  })
}

// This asks the server for its routes, so it covers those that are added later.
test "no route that writes ignores a body that it doesn't understand" with scenarios {
  with_server(() => {
    var pier = pier_and_buoy_under_way().0
    _ = pier.report(1, "c1", 1000)
    rows = scenarios.stored_rows()
    bodies = [`{"really": false}`, `{"really": null}`, "false", "null", "[]", `""`, `{}{}`, " "]
    for (method, pattern) in scenarios.served_routes() {
      if method == "GET" { continue }
      path = pattern
        .replace(":study", "eels")
        .replace(":sampler", "pier")
        .replace(":cartridge", "c1")
        .replace(":number", "2")
      client = if path.ends_with("check-ins") { pier.client } else { scientist() }
      for body in bodies {
        expect (path, body, client.call(method, path, body).status()) == (path, body, 400)
        expect anonymous().call(method, path, body).status() == 401
      }
    }

    expect scenarios.stored_rows() == rows
  })
}
