import system { FakeLog, FakeStdout }

test "the demo drains north, is refused south, and restores north" {
  var stdout = FakeStdout.new()
  code = with Console = edit stdout, Log = FakeLog.new() { main() }
  expect code == 0
  expect stdout.out.utf8_lossy().lines() == [
    "south is refused: oslo would lose its last working uplink, oslo-south (other windows have reserved oslo-north)",
    "north.example: add 65535:0 to the routes for 192.0.2.1",
    "north.example: shut down 192.0.2.1",
    "north.example: remove 65535:0 from the routes for 192.0.2.1",
    "north is closed once traffic had drained",
    "north.example: add 65535:0 to the routes for 192.0.2.1",
    "north.example: bring up 192.0.2.1",
    "north.example: remove 65535:0 from the routes for 192.0.2.1",
    "north is restored",
  ]
}
