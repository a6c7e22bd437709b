const north = Router { name: "north", host: "north.example" }
const south = Router { name: "south", host: "south.example" }

// Oslo and Bergen each have one uplink on north, and one on south.
pub fn norway() -> Network fails network.InvalidNetwork {
  sites = ["oslo", "bergen"].map(site => Site {
    name: site,
    uplinks: [north, south].map(router => Uplink {
      name: "{site}-{router.name}",
      sessions: [Session { router: router.name, neighbor: site }],
    }),
  })

  Network.new([north, south], sites)
}

with Routers = FakeRouters.new(norway()), Planner = new_planner(norway())

fn counter(neighbor: Str) -> u64? {
  :counted(bytes) = Routers.counters(north.host, [copy neighbor]) else return none
  try bytes.get(neighbor)
}

test "a survey counts nothing as up on a router that didn't answer" {
  Routers.set("north", "bergen", FakeSession { is_up: false })
  Routers.unreachable.add("south")
  survey = take_survey()
  expect survey.answered.keys() == ["north"] and survey.listed.size == 2
  expect survey.up.keys() == [Session { router: "north", neighbor: "oslo" }]
}

test "a fake session's traffic falls once it has been tagged for its drain time" {
  Routers.set("north", "oslo", FakeSession { load: 800, drain_time: 10s, residual_load: 8 })
  _ = tasks.sleep(5s)
  expect Routers.tag(north.host, ["oslo"], graceful_shutdown) == :done
  _ = tasks.sleep(30s)
  expect counter("oslo") == 15 * 100 + 20

  expect Routers.untag(north.host, ["oslo"], graceful_shutdown) == :done
  _ = tasks.sleep(1s)
  expect Routers.close(north.host, ["oslo"]) == :done
  _ = tasks.sleep(1h)
  expect counter("oslo") == 16 * 100 + 20
}

test "the fake reports a site whose uplinks are all down or tagged" {
  expect Routers.close(north.host, ["oslo"]) == :done
  expect Routers.stranded_sites().is_empty()
  expect Routers.tag(south.host, ["oslo", "bergen"], graceful_shutdown) == :done
  expect Routers.stranded_sites() == ["oslo"]
}
