// The fake routers that the package gives its users for rehearsals.
import drain { FakeRouters, FakeSession, Planner, Routers }
import tasks
import ./helpers { sleep }
import ./norway { north, norway, south }
import ./providers { counted }

with Routers = FakeRouters.new(norway()), Planner = drain.new_planner(norway())

fn counter(neighbor: Str) -> u64? {
  :counted(bytes) = Routers.counters(north.host, [copy neighbor]) else return none
  try bytes.get(neighbor)
}

test "a fake session's traffic falls once it has been tagged for its drain time" {
  Routers.set("north", "oslo", FakeSession { load: 800, drain_time: 10s, residual_load: 8 })
  _ = tasks.sleep(5s)
  expect Routers.tag(north.host, ["oslo"], drain.graceful_shutdown) == :done
  _ = tasks.sleep(30s)
  expect counter("oslo") == 15 * 100 + 20

  expect Routers.untag(north.host, ["oslo"], drain.graceful_shutdown) == :done
  _ = tasks.sleep(1s)
  expect Routers.close(north.host, ["oslo"]) == :done
  _ = tasks.sleep(1h)
  expect counter("oslo") == 16 * 100 + 20
}

test "another community doesn't drain a fake session, and removing one leaves its tag on" {
  Routers.set("north", "oslo", FakeSession { load: 800, drain_time: 0s })
  expect Routers.tag(north.host, ["oslo"], "65535:666") == :done
  _ = tasks.sleep(10s)
  expect not Routers.is_tagged("north", "oslo") and counter("oslo") == 10 * 100

  expect Routers.tag(north.host, ["oslo"], drain.graceful_shutdown) == :done
  expect Routers.untag(north.host, ["oslo"], "65535:666") == :done
  expect Routers.is_tagged("north", "oslo")
}

test "a fake session comes up 20 seconds after it's opened, or when the test says, or never" {
  expect FakeSession {}.open_time == 20s
  open_time = each(20s, 5m, forever)
  Routers.set("north", "oslo", FakeSession { is_up: false, load: 800, open_time })
  expect Routers.open(north.host, ["oslo"]) == :done
  sleep(min(open_time, 24h) - 1s)
  expect not Routers.is_up("north", "oslo")

  sleep(1s)
  expect Routers.is_up("north", "oslo") == (open_time != forever)
  sleep(10s)
  expect counter("oslo") == if open_time == forever { 0 } else { 10 * 100 }
}

test "a fake session that's opened with the tag on draws no traffic until it's untagged" {
  Routers.set("north", "oslo", FakeSession { is_up: false, load: 800 })
  expect Routers.tag(north.host, ["oslo"], drain.graceful_shutdown) == :done
  expect Routers.open(north.host, ["oslo"]) == :done
  sleep(1m)
  expect Routers.is_up("north", "oslo") and counter("oslo") == 0

  expect Routers.untag(north.host, ["oslo"], drain.graceful_shutdown) == :done
  sleep(1s)
  expect counter("oslo") == 100
}

test "a fake session that's closed or set down after an open stays down" {
  expect Routers.close(north.host, ["oslo"]) == :done
  expect Routers.open(north.host, ["oslo"]) == :done
  sleep(each(10s, 30s))
  if each(true, false) {
    expect Routers.close(north.host, ["oslo"]) == :done
  } else {
    Routers.set("north", "oslo", FakeSession { is_up: false })
  }

  sleep(1h)
  expect not Routers.is_up("north", "oslo")
}

test "the fake reports a site whose uplinks are all down or tagged" {
  expect Routers.close(north.host, ["oslo"]) == :done
  expect Routers.stranded_sites().is_empty()
  expect Routers.tag(south.host, ["oslo", "bergen"], drain.graceful_shutdown) == :done
  expect Routers.stranded_sites() == ["oslo"]
}
