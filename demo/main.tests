import system { FakeLog, FakeStdout }

fn printed_lines() -> List<Text> {
  var stdout = FakeStdout.new()
  code = with Console = edit stdout, Log = FakeLog.new() { main() }
  expect code == 0
  stdout.out.utf8_lossy().lines().map(line => copy line)
}

test "the pulled tap leaves nothing, and its repeat drops the oldest check" {
  expect printed_lines() == [
    "A 1 KB card: 372 bytes of files, 15 spare pages",
    "Count a trip",
    "  1 write: trips/today by commit record",
    "  now: trips 1, checks []",
    "Log 'tyres ok' and count a trip",
    "  2 writes: vehicle/checks by spare pages, trips/today by commit record",
    "  now: trips 2, checks [tyres ok]",
    "Log 'brakes ok' and count a trip",
    "  2 writes: vehicle/checks by spare pages, trips/today by commit record",
    "  now: trips 3, checks [tyres ok, brakes ok]",
    "Log 'lamp out' and count a trip",
    "  2 writes: vehicle/checks by spare pages, trips/today by commit record",
    "  now: trips 4, checks [tyres ok, brakes ok, lamp out]",
    "Log 'lamp mended' and count a trip",
    "  the card was pulled away, and nothing changed",
    "  now: trips 4, checks [tyres ok, brakes ok, lamp out]",
    "Log 'lamp mended' and count a trip",
    "  2 writes: vehicle/checks by spare pages, trips/today by commit record",
    "  now: trips 5, checks [brakes ok, lamp out, lamp mended]",
    "Replace the whole route",
    "  the update needs 12 page writes, and the tap allows 6",
    "  now: trips 5, checks [brakes ok, lamp out, lamp mended]",
  ]
}

// The other write is the commit record's, in page 0 or 1.
test "the card leaves during the first of the pulled tap's two writes" {
  _ = printed_lines()
  expect Chip.read never failed _
  [torn] = Chip.write.calls.filter(call => call.result is none) else panic("one write is torn")
  expect torn.args.page >= 2
}
