// Tests of the whole server, which run it on a simulated network, disk and clock. The scenes on
// each topic are in scenes/, and start it by `with_server`.
import server/access_test { Customer }
import server/request_search
import server/scenarios
import ./lab { design_of, scientist, target, technician }
import ./season

pub fn with_server(scene: fn()) { scenarios.run(main, settings: lab.staff_settings, scene) }

// Takes a sampler through two clogs, a sample and a blank, and leaves an order open, so that the
// two tests below have a request that works for each route.
fn set_up_customer(name: Str) -> Customer {
  design = design_of([target("ebb", 0, 5, 3)], samples_per_blank: 1)
  lab.add_study(name, design)
  _ = scientist().put("/studies/{name}/design", design)
  var device = lab.deploy(name, 8, study: name)
  _ = lab.register("{name}-spare", name, 2)
  _ = lab.clean("{name}-spare")
  lab.close("{name}-spare")
  _ = technician().delete("/samplers/{name}-spare/key")
  _ = technician().post("/samplers/{name}-spare/key", "")
  var reply = device.check_in()
  for volume_ml in [950, 950, 1000, 1000] { reply = device.run(reply, volume_ml) }
  _ = lab.judge("{name}4", "clean")
  _ = lab.accept("{name}1")
  _ = lab.restore("{name}3")
  _ = lab.strike("{name}3")
  _ = lab.confirm_by_hand(name, 5, 0)
  _ = device.check_in()

  Customer {
    people: [device.client],
    staff: [scientist(), technician()],
    staff_only: ["/* except /samplers/:sampler/check-ins /healthz"],
    refused: [(technician(), "POST PUT DELETE /studies/* /cartridges/*")],
  }
}

test "each route refuses those who may not use it" with scenarios {
  set_time_limit(5m)
  access_test.run(with_server, set_up_customer)
}

test "no sequence of requests breaks a rule" (seed: request_search.Seed) with scenarios {
  set_time_limit(120s)
  request_search.run(with_server, seed, set_up_customer)
}

test "a random season keeps the spec's rules" (_seed: request_search.Seed) with scenarios {
  set_time_limit(5m)
  with_server(() => season.play(steps: 300))
}
