// Rests and holds on a gap, when the server's clock is set back.
import server/scenarios { day, move_clock, wait }
import /src/lab { conflict_of, scientist, told, uncovered_figure }
import /src/main { with_server }
import ./set_ups { pier_and_buoy_under_way }

test "no rest runs from an order that's over a minute ahead of the clock" with scenarios {
  with_server(() => {
    fast_by = each(365 * day, 70s, 30s)
    move_clock(fast_by)
    var pier = pier_and_buoy_under_way(rest_minutes: 60).0
    expect told(pier.report(1, "c1", 1000)) == "wait resting"
    ordered_at = scientist().get("/cartridges/c1").text_at("ordered_at")

    move_clock(-fast_by)
    expect scientist().get("/cartridges/c1").text_at("ordered_at") == ordered_at
    if fast_by == 30s {
      expect told(pier.check_in()) == "wait resting"
    } else {
      expect told(pier.check_in()) == "2 sample c2"
      expect told(pier.report(2, "c2", 1000)) == "wait resting"
    }
  })
}

test "a clock that's put right frees a gap, and holds up no closing blank" with scenarios {
  with_server(() => {
    move_clock(365 * day)
    var devices = pier_and_buoy_under_way(needed: 1)
    edit pier = devices.0
    expect told(devices.1.check_in()) == "wait no_gap"

    move_clock(-365 * day)
    expect uncovered_figure("on_order") == 0
    expect told(pier.check_in()) == "confirm 1"
    expect conflict_of(lab.load("buoy", ["c1"])) == "cartridge_reserved"
    expect told(devices.1.check_in()) == "1 sample b1"

    lab.close("pier")
    reply = pier.report(1, "c1", 1000)
    expect reply.text_at("receipt") == "recorded" and told(reply) == "2 closing_blank c2"
    expect scientist().get("/studies/eels/coverage").int_at("covered.0.samples.counted") == 1

    move_clock(365 * day)
    _ = pier.report(2, "c2", 100)
    expect told(pier.report(3, "c3", 100)) == "4 closing_blank c4"
    move_clock(-365 * day)
    expect told(pier.report(4, "c4", 100)) == "5 closing_blank c5"
  })
}

test "a clock that's put right ends a jammed sampler's hour" with scenarios {
  with_server(() => {
    move_clock(365 * day)
    pier = pier_and_buoy_under_way().0
    expect pier.jam() == "wait resting"
    move_clock(-365 * day)
    expect told(pier.check_in()) == "6 sample c1"
    expect pier.jam() == "wait resting"
  })
}

test "an order that the clock catches up with holds its gap, and is sent again" with scenarios {
  with_server(() => {
    move_clock(3h)
    (pier, buoy) = pier_and_buoy_under_way(needed: 1)
    move_clock(-3h)
    expect uncovered_figure("on_order") == 0
    expect told(pier.check_in()) == "confirm 1"

    wait(3h)
    expect uncovered_figure("on_order") == 1
    expect told(pier.check_in()) == "1 sample c1"
    expect told(buoy.check_in()) == "wait no_gap"

    wait(13h)
    expect told(buoy.check_in()) == "1 sample b1"
  })
}
