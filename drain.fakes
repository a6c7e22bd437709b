// Fake routers and counters, for rehearsing windows in tests. Time is simulated there, so a window
// of hours takes none. Inside `simulate`, any call may also fail, even after it has taken effect.
import sim

pub data FakeSession {
  is_up: Bool = true,
  load: Size = 1_000_000_000,  // In bits per second.
  drain_time: Duration = 2m,   // How long after it's tagged its load falls to `residual_load`.
  residual_load: Size = 0,
  open_time: Duration = 20s,  // How long after it's opened it comes up, which may be `forever`.
}

type Line {
  session: FakeSession,
  tagged_at: MonotonicTime? = none,
  opened_at: MonotonicTime? = none,  // It was opened, and has yet to be counted as up.
  came_up_tagged: Bool = false,      // If so, it has no traffic to drain.
  bytes: u64 = 0,
  counted_at: MonotonicTime? = none,
}

fn Line.is_up(self) -> Bool {
  @session.is_up or (@opened_at is some(at) and Clock.monotonic() - at >= @session.open_time)
}

// Adds the traffic since the last call to the counter.
fn Line.count(edit self) {
  now = Clock.monotonic()
  var since = @counted_at else now
  @counted_at = now
  if @opened_at is some(at) and now - at >= @session.open_time {
    since = at + @session.open_time
    @session.is_up = true
    @opened_at = none
    @came_up_tagged = @tagged_at is not none
  }

  if not @session.is_up { return }

  busy = match @tagged_at {
    some(_) if @came_up_tagged => 0s
    some(tagged_at) => (tagged_at + @session.drain_time - since).clamp(0s, now - since)
    none => now - since
  }

  @bytes +%= bytes_in(busy, @session.load) +% bytes_in(now - since - busy, @session.residual_load)
}

fn bytes_in(time: Duration, load: Size) -> u64 {
  u64.wrap(i128(load) * i128(time.micros()) / 8_000_000)
}

pub shared type FakeRouters {
  network: Network,
  lines: Map<Text, Map<Text, Line>>,   // By router, and then by neighbor.
  pub unreachable: Set<Text> = Set(),  // The routers, by name, whose every operation fails.
}

// Starts with each uplink's sessions up and busy.
pub fn FakeRouters.new(take network: Network) -> FakeRouters {
  var lines = Map<Text, Map<Text, Line>>()
  for router in network.routers { lines[router.name] = Map() }
  for site in network.sites {
    for session in site.uplinks.flat_map(uplink => uplink.sessions) {
      lines.get_or_insert(session.router, Map())
        .put(session.neighbor, Line { session: FakeSession {} })
    }
  }

  FakeRouters { network, lines }
}

// Adds a session or changes one, as when a link fails or is brought back. Its tag stays as it is.
pub fn FakeRouters.set(edit self, router: Str, neighbor: Str, session: FakeSession) {
  edit lines = @lines.get(router) else panic("{router} isn't one of the network's routers")
  edit line = lines.get_or_insert(neighbor, Line { session })
  line.count()
  line.session = session
  line.opened_at = none
}

pub fn FakeRouters.is_up(self, router: Str, neighbor: Str) -> Bool {
  @line(router, neighbor).is_up()
}

// Whether the session's routes have the graceful-shutdown community.
pub fn FakeRouters.is_tagged(self, router: Str, neighbor: Str) -> Bool {
  @line(router, neighbor).tagged_at is not none
}

// Returns the sites whose every uplink is down or tagged.
pub fn FakeRouters.stranded_sites(self) -> List<Text> {
  @network.sites
    .filter(site => not site.uplinks.any(uplink => @is_in_service(uplink)))
    .map(site => site.name)
}

fn FakeRouters.is_in_service(self, uplink: Uplink) -> Bool {
  uplink.sessions.all(
    end => @is_up(end.router, end.neighbor) and not @is_tagged(end.router, end.neighbor)
  )
}

fn FakeRouters.line(self, router: Str, neighbor: Str) -> Line {
  lines = @lines.get(router) else panic("{router} isn't one of the network's routers")
  lines.get(neighbor) else panic("{router} has no session with {neighbor}")
}

fn FakeRouters.reach(self, host: Host) -> Text? {
  router = try @network.routers.first_where(each => each.host == host)
  if @unreachable.has(router.name) or sim.should_fail("connect") { none } else { router.name }
}

// Applies `change` to each of the sessions. Returns false if the call fails.
fn FakeRouters.each_line(
  edit self,
  host: Host,
  neighbors: [Text],
  change: fn(Str, edit Line),
) -> Bool {
  router = @reach(host) else return false
  edit lines = @lines.get(router) else panic("every router has an entry")
  for neighbor in neighbors {
    edit line = lines.get(neighbor) else panic("{router} has no session with {neighbor}")
    line.count()
    change(neighbor, edit line)
    if sim.should_fail("partway") { return false }
  }

  true
}

// Neighbors ignore any other community. It's spelled out, so that the fake checks the package's own
// constant.
fn drains(community: Str) -> Bool { community == "65535:0" }

const failure = "the fake router failed"

pub FakeRouters is Routers {
  fn neighbors(self, router: Host) -> Routers.neighbors {
    name = @reach(router) else return :failed(failure)
    lines = @lines.get(name) else panic("every router has an entry")
    :listed(lines.map((neighbor, line) => Neighbor { name: neighbor, is_up: line.is_up() }))
  }

  fn counters(edit self, router: Host, neighbors: [Text]) -> Routers.counters {
    var bytes = Map<Text, u64>()
    is_done = @each_line(router, neighbors, (neighbor, edit line) => bytes[neighbor] = line.bytes)
    if is_done { :counted(bytes) } else { :failed(failure) }
  }

  fn tag(edit self, router: Host, neighbors: [Text], community: Str) -> Routers.tag {
    is_done = @each_line(router, neighbors, (_, edit line) => {
      if drains(community) { line.tagged_at = line.tagged_at else Clock.monotonic() }
    })

    if is_done { :done } else { :failed(failure) }
  }

  fn untag(edit self, router: Host, neighbors: [Text], community: Str) -> Routers.untag {
    is_done = @each_line(router, neighbors, (_, edit line) => {
      if drains(community) {
        line.tagged_at = none
        line.came_up_tagged = false
      }
    })

    if is_done { :done } else { :failed(failure) }
  }

  fn close(edit self, router: Host, neighbors: [Text]) -> Routers.close {
    is_done = @each_line(router, neighbors, (_, edit line) => {
      line.session.is_up = false
      line.opened_at = none
    })

    if is_done { :done } else { :failed(failure) }
  }

  fn open(edit self, router: Host, neighbors: [Text]) -> Routers.open {
    is_done = @each_line(router, neighbors, (_, edit line) => {
      if not line.session.is_up { line.opened_at = line.opened_at else Clock.monotonic() }
    })

    if is_done { :done } else { :failed(failure) }
  }
}
