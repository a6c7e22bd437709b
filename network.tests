const north = Router { name: "north", host: "north.example" }

fn site_with(take sessions: List<Session>) -> Site {
  Site { name: "oslo", uplinks: [Uplink { name: "oslo-north", sessions }] }
}

test "a router's host is found by its name" {
  network = Network.new([north], [site_with([Session { router: "north", neighbor: "oslo" }])])
  expect network.host_of("north") == north.host
  expect network.host_of("south") is none
}

test "a router can't be listed twice, however its host is spelled" {
  expect Network.new(
    [north, Router { name: "north", host: "other.example" }],
    [],
  ) fails :duplicate_router("north")
  expect Network.new(
    [north, Router { name: "alias", host: "NORTH.example." }],
    [],
  ) fails :duplicate_router("alias")
}

fn with_hosts(first: Host, second: Host) -> Network {
  Network.new([Router { name: "north", host: first }, Router { name: "alias", host: second }], [])
}

test "a router can't be listed twice, however its IP address is spelled" {
  expect with_hosts("2001:db8::1", "2001:db8:0:0:0:0:0:1") fails :duplicate_router("alias")
  expect with_hosts("2001:db8::a", "2001:0DB8::000A") fails :duplicate_router("alias")
  expect with_hosts("192.0.2.1", "::ffff:192.0.2.1") fails :duplicate_router("alias")
  expect with_hosts("fe80::1%eth0", "fe80:0::1%eth0") fails :duplicate_router("alias")
}

test "routers may have different addresses, or one link-local address on different links" {
  expect with_hosts("2001:db8::1", "2001:db8::1:0") succeeds
  expect with_hosts("fe80::1%eth0", "fe80::1%eth1") succeeds
}

test "an uplink needs sessions, on routers that are listed" {
  expect Network.new([north], [site_with([])]) fails :uplink_without_sessions("oslo-north")
  expect Network.new(
    [north],
    [site_with([Session { router: "south", neighbor: "oslo" }])],
  ) fails :unknown_router("south")
}

test "a mistake in the inventory is explained" {
  expect "{InvalidNetwork.duplicate_router("a")}" == "router a has the name or the host of another"
  expect "{InvalidNetwork.unknown_router("a")}"
    == "an uplink is on a, which isn't one of the routers"
  expect "{InvalidNetwork.uplink_without_sessions("a")}" == "uplink a has no sessions"
}
