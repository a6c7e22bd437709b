const north = Session { router: "north", neighbor: "oslo" }
const south = Session { router: "south", neighbor: "oslo" }
const far_end = Session { router: "oslo", neighbor: "south" }

const oslo = Site {
  name: "oslo",
  uplinks: [
    Uplink { name: "oslo-north", sessions: [north] },
    Uplink { name: "oslo-south", sessions: [south, far_end] },
  ],
}

fn explain(
  shed: [Session],
  up: [Session] = [north, south, far_end],
  booked: [Session] = [],
  reserved: [Session] = [],
  handed_over: [Session] = [],
) -> List<Text> {
  outlook = Outlook {
    up: Set.of(up),
    booked: Set.of(booked),
    reserved_or_handed_over: Set.of(reserved + handed_over),
    shed: Set.of(shed),
  }

  strandings([oslo], outlook).map(stranding => "{stranding}")
}

test "a site can spare either of two working uplinks" {
  expect explain(shed: [each(north, south, far_end)]).is_empty()
}

test "an uplink that's down at either end is no spare" {
  expect explain(shed: [north], up: [north, each(south, far_end)])
    == ["oslo would lose its last working uplink, oslo-north"]
}

test "an uplink that another window has booked, reserved or handed over is no spare" {
  found = each(
    explain(shed: [far_end], booked: [north]),
    explain(shed: [far_end], reserved: [north]),
    explain(shed: [far_end], handed_over: [north]),
  )

  expect found == [
    "oslo would lose its last working uplink, oslo-south (other windows have reserved oslo-north)",
  ]
}

test "at a site that the plan leaves alone, what's reserved counts and what's booked doesn't" {
  expect explain(shed: [], booked: [south], reserved: [north]).is_empty()
  expect explain(shed: [], up: [south, far_end], booked: [north], reserved: [south])
    == ["oslo has no working uplink (other windows have reserved oslo-south)"]
}

test "a plan that takes every uplink at once is told of them all" {
  expect explain(shed: [north, south])
    == ["oslo would lose its last working uplinks, oslo-north and oslo-south"]
}

test "a site that's already cut off is reported, whatever is shed" {
  expect explain(shed: [], up: []) == ["oslo has no working uplink"]
}
