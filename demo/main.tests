import system { FakeStdout }

test "the demo ends up holding only its ids" {
  var stdout = FakeStdout.new()
  with Console = edit stdout { show(3) }
  expect stdout.out.utf8_lossy().lines() == [
    "holding 196,608 bytes, of which 60 are visible",
    "freed 131,032 bytes by copying 40 from 2 buffers",
    "freed 0 bytes by copying 0 from 0 buffers",
    "holding 65,576 bytes, of which 60 are visible",
    "the loan still reads request-000000000000",
    "freed 65,516 bytes by copying 20 from 1 buffer",
    "holding 60 bytes, of which 60 are visible",
    "the last id is still request-000000000002",
  ]
}
