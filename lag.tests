// The lag of a median's marker, after the same offsets have come `rounds` times.
fn Lag.after_rounds(self, rounds: Size, offsets: [F64]) -> Lag {
  var lag = self
  for _ in 0..rounds {
    for offset in offsets { lag = lag.after(0.5, offset, 0.1) }
  }

  lag
}

test "a median lags once forty readings in a row land on one side" {
  expect not Lag.new().after_rounds(39, [1.0]).is_too_low()
  behind = Lag.new().after_rounds(40, [1.0])
  expect behind.is_too_low() and not behind.is_too_high()
  ahead = Lag.new().after_rounds(40, [-1.0])
  expect ahead.is_too_high() and not ahead.is_too_low()
}

test "odds of two to one never add up to a lag, but three to one do" {
  expect not Lag.new().after_rounds(1000, [1.0, 1.0, -1.0]).is_too_low()
  expect Lag.new().after_rounds(40, [1.0, 1.0, 1.0, -1.0]).is_too_low()
}

test "readings within the tolerance are no evidence" {
  expect Lag.new().after_rounds(100, [each(0.1, -0.1)]) == Lag.new()
}

test "however long a lag lasted, it's soon over once the readings even out" {
  expect not Lag.new().after_rounds(10_000, [1.0]).after_rounds(41, [1.0, -1.0]).is_too_low()
}
