import system { FakeLog, FakeStdout }

test "packets leave by priority, and prices are listed in order" {
  var stdout = FakeStdout.new()
  code = with Console = edit stdout, Log = FakeLog.new() { main() }
  expect code == 0
  expect stdout.out.utf8_lossy() == """
    dropped a packet: key 256 is outside the map's range of 0 to 255
    sent voice 1
    sent voice 2
    sent video
    sent backup
    nearest below $101.00: 120 shares at $99.50
    offered: 120 shares at $99.50
    offered: 300 shares at $101.25
    offered: 75 shares at $104.00
    repriced: $104.00 to $103.50
    bought: 120 shares at $99.50
    bought: 300 shares at $101.25
    levels canceled from $103.00 up: 1

    """
}
