import system { FakeLog, FakeStdout }

test "the pulled tap leaves nothing, and its repeat drops the oldest check" {
  var stdout = FakeStdout.new()
  code = with Console = edit stdout, Log = FakeLog.new() { main() }
  expect code == 0
  expect stdout.out.utf8_lossy().lines().last_items(8) == [
    "  the card was pulled away, and nothing changed",
    "  now: trips 4, checks [tyres ok, brakes ok, lamp out]",
    "Log 'lamp mended' and count a trip",
    "  2 writes: vehicle/checks by spare pages, trips/today by commit record",
    "  now: trips 5, checks [brakes ok, lamp out, lamp mended]",
    "Replace the whole route",
    "  the update needs 12 page writes, and the tap allows 6",
    "  now: trips 5, checks [brakes ok, lamp out, lamp mended]",
  ]
}
