import system { FakeLog, FakeStdout }

test "the demo tells its story" {
  var stdout = FakeStdout.new()
  _ = with Console = edit stdout, Log = FakeLog.new() { main() }
  expect stdout.out.utf8_lossy().lines() == [
    "origin: fetching /news",
    "Ann times out",
    "/news is purged",
    "origin: fetching /news",
    "Bo gets /news, early edition",
    "Cy gets /news, late edition",
    "Di gets /news, late edition",
    "origin: fetching /shop",
    "Ed times out",
    "origin: nobody wants /shop now",
    "origin: fetching /arts",
    "origin: fetching /jobs",
    "Ida is told that the proxy is overloaded",
    "origin: fetching /maps",
    "Flo gets /arts, late edition",
    "Gus gets /jobs, late edition",
    "Hal gets /maps, late edition",
  ]
}
