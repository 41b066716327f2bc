import system { FakeLog, FakeStdout }

test "the mainland is framed, Hawaii and Alaska get insets, and Samoa is dropped" {
  var stdout = FakeStdout.new()
  code = with Console = edit stdout, Log = FakeLog.new() { main() }
  expect code == 0

  picture = stdout.out.utf8_lossy()
  expect picture.count(": framed") == 7 and picture.count("<circle") == 10
  for row in ["Honolulu: inset", "Hilo: inset", "Anchorage: inset", "Pago Pago: dropped"] {
    expect picture.contains(row)
  }
}
