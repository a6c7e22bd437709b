// Sessions that the network or a plan names, and that their router doesn't list.
import drain {
  FakeRouters, FakeSession, Neighbor, Network, Plan, Planner, Routers, Session, Site, Uplink,
}
import net { Host }
import ./helpers { close, commands, network, plan_on, refusal_of, site_on }

// Oslo's uplink on a needs the session with `neighbor`.
fn spelled(neighbor: Str) -> Network {
  on_a = Uplink { name: "oslo-a", sessions: [Session { router: "a", neighbor }] }
  oslo = Site { name: "oslo", uplinks: [on_a] + site_on("oslo", ["b"]).uplinks }
  Network.new(network().routers, [oslo, site_on("rome", ["c", "d"])])
}

with Routers = FakeRouters.new(spelled("2001:db8::1")),
  Planner = drain.new_planner(spelled("2001:DB8::1"))

fn plan_for(neighbor: Str) -> Plan { Plan { ..plan_on("a"), sessions: [copy neighbor] } }

test "a plan is refused if its router doesn't list a session that an uplink needs there" {
  drain.scope(() => {
    expect refusal_of(plan_for("2001:db8::1"))
      == "a doesn't list the session with 2001:DB8::1, which oslo-a needs"
  })

  expect Routers.tag never called
}

test "any other reason comes first, and a plan on another router goes ahead" {
  drain.scope(() => {
    expect refusal_of(plan_for("2001:DB8::1")) == "the router has no session with 2001:DB8::1"
    expect refusal_of(plan_on("b")) == "oslo would lose its last working uplink, oslo-b"
    _ = close(Plan { ..plan_on("c"), sessions: ["rome"] })

    Routers.set("b", "oslo", FakeSession { is_up: false })
    expect refusal_of(plan_for("2001:db8::1")) == "oslo has no working uplink"
  })
}

test "with the spelling put right, the plan is accepted whether its session is up or down"
    with Planner = drain.new_planner(spelled("2001:db8::1")) {
  Routers.set("a", "2001:db8::1", FakeSession { is_up: each(true, false) })
  drain.scope(() => expect refusal_of(plan_for("2001:db8::1")) is none)
}

test "the refusal names the first such session in the network's order" {
  ends = [("b", "oslo"), ("a", "2001:db8::1"), ("a", "z"), ("a", "y")]
  long = Uplink {
    name: "long",
    sessions: ends.map(((router, neighbor)) => Session { router, neighbor }),
  }

  rome = Site {
    name: "rome",
    uplinks: site_on("rome", ["c"]).uplinks + [long] + site_on("rome", ["a"]).uplinks,
  }

  with Planner =
      drain.new_planner(Network.new(network().routers, [rome, site_on("oslo", ["a", "b"])])) {
    drain.scope(() => {
      expect refusal_of(plan_for("2001:db8::1"))
        == "a doesn't list the session with z, which long needs"
    })
  }
}

// No router lists its session with `neighbor` from this time on.
type Unlisted { neighbor: Text, since: Moment }

Unlisted is Routers {
  forward counters, tag, untag, close, open

  fn neighbors(self, router: Host) -> Routers.neighbors {
    answer = Routers.neighbors(router)
    :listed(all) = answer else return answer
    :listed(all.filter(each => each.name != @neighbor or Clock.now() < @since))
  }
}

test "a window isn't called off because another session has since been deleted from its router" {
  Routers.set("a", "2001:DB8::1", FakeSession {})
  with Routers = Unlisted { neighbor: "2001:DB8::1", since: Clock.now() + 30m } {
    _ = drain.scope(() => close(Plan { ..plan_on("a", from: 1h), sessions: ["2001:db8::1"] }))
  }
}

test "a restore is refused while its router lists none of the plan's sessions"
    with Routers = FakeRouters.new(network()), Planner = drain.new_planner(network()) {
  drain.scope(() => {
    id = close(plan_on("a"))
    sent = commands()
    Routers.neighbors.answer_next(
      :listed(each([], [Neighbor { name: "lima", is_up: true }].list()))
    )
    refusal = {
      drain.restore(id)
      "accepted"
    } catch why {
      "{why}"
    }

    expect refusal == "a lists none of the window's sessions"
    expect "{drain.wait(id)}" == "closed once traffic had drained" and commands() == sent

    drain.restore(id)
    expect "{drain.wait(id)}" == "restored" and Routers.is_up("a", "oslo")
  })
}

test "if only some are missing, a restore takes them to be deleted"
    with Routers = FakeRouters.new(network()), Planner = drain.new_planner(network()) {
  Routers.set("a", "lima", FakeSession {})
  id = drain.scope(() => close(Plan { ..plan_on("a"), sessions: ["oslo", "lima"] }))
  with Routers = Unlisted { neighbor: "lima", since: Clock.now() } {
    drain.scope(() => drain.restore(id))
  }

  expect "{drain.wait(id)}" == "restored, but left lima down"
}
