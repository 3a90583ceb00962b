// The method as the paper gives it. It shares no code with the package, which it's there to check.

// The percentile, the height and the rank of each marker. The last two have the paper's names.
pub data Textbook { percents: List<F64>, q: List<F64> = [], n: List<F64> = [] }

pub fn Textbook.new(named: [F64]) -> Textbook {
  var percents: List<F64> = [0.0]
  for percent in named.sorted() + [100.0] {
    previous = percents[percents.size - 1]
    if percent > previous { percents.extend([(previous + percent) / 2.0, percent]) }
  }

  Textbook { percents }
}

// With whole numbers a curve can land right on a neighbor, and then rounding decides between it and
// the line. In that case alone, this takes the one that's nearer to the marker's `tie_breaks`
// entry.
pub fn Textbook.add(edit self, x: F64, tie_breaks: [F64] = []) {
  if @q.size < @percents.size {
    @q.push(x)
    @q.sort()
    @n.push(F64(@q.size))
    return
  }

  last = @q.size - 1
  @q[0] = min(@q[0], x)
  @q[last] = max(@q[last], x)
  var cell = 0
  while cell < last - 1 and @q[cell + 1] <= x { cell += 1 }
  for i in cell + 1..=last { @n[i] += 1.0 }

  for i in 1..last {
    d = 1.0 + (@n[last] - 1.0) * @percents[i] / 100.0 - @n[i]
    if d >= 1.0 and @n[i + 1] - @n[i] > 1.0 { @step(i, 1, tie_breaks.get(i)) }
    if d <= -1.0 and @n[i - 1] - @n[i] < -1.0 { @step(i, -1, tie_breaks.get(i)) }
  }
}

fn Textbook.step(edit self, i: Int, sign: Int, tie_break: F64?) {
  d = F64(sign)
  upper = (@n[i] - @n[i - 1] + d) * (@q[i + 1] - @q[i]) / (@n[i + 1] - @n[i])
  lower = (@n[i + 1] - @n[i] - d) * (@q[i] - @q[i - 1]) / (@n[i] - @n[i - 1])
  parabolic = @q[i] + d / (@n[i + 1] - @n[i - 1]) * (upper + lower)
  linear = @q[i] + d * (@q[i + sign] - @q[i]) / (@n[i + sign] - @n[i])
  @q[i] = if @q[i - 1] < parabolic < @q[i + 1] { parabolic } else { linear }
  @n[i] += d

  clearance = min((parabolic - @q[i - 1]).abs(), (parabolic - @q[i + 1]).abs())
  if tie_break is some(height) and clearance <= 1e-15 * (@q[i - 1].abs() + @q[i + 1].abs()) {
    @q[i] = if (parabolic - height).abs() < (linear - height).abs() { parabolic } else { linear }
  }
}
