import system { FakeStdout }

test "only the subtraction may overflow, and only the division needs a check" {
  var stdout = FakeStdout.new()
  with Console = edit stdout { main() }
  expect stdout.out.utf8_lossy().lines() == [
    "digit               0 to 78 or 240 to 255, and may overflow",
    "(int32_t)digit      0 to 9",
    "scale % 1000        -999 to 999",
    "weight              -8991 to 8991",
    "1000 / weight       -1000 to 1000, and may be undefined",
  ]
}
