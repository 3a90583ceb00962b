// Decides which percentile each marker follows.

// The markers for a choice of percentiles. Make one, and give it to any number of trackers, which
// each keep only a pointer to it.
pub type Layout { percents: Frozen<Percents> }

type Percents { named: List<F64>, inner: List<F64>, marked: List<F64>, watched: List<Watched> }
  claim @marked.size == 2 * @inner.size + 3
  claim every percent in @inner { 0.0 < percent < 100.0 }
  claim every percent in @named { 0.0 <= percent <= 100.0 }
  claim every one in @watched { one.at < @marked.size and @marked[one.at] == one.percent }
  claim every high in 0..@watched.size {
    every low in 0..high { @watched[low].percent < @watched[high].percent }
  }

  claim every one in @watched { is_watched(one.percent, @named) }
  claim @watched.size > 0 and every percent in @named {
    if 0.0 < percent < 100.0 {
      any one in @watched { one.percent == percent }
    }
  }

// A percentile that a warning may speak of, and where its marker is in the row.
internal data Watched { percent: F64, at: Size }

pub data BadPercentile { percent: F64 }

BadPercentile is Shown {
  fn text(self) -> Text { "percentile {@percent} isn't between 0 and 100" }
}

pub data LayoutMismatch {}

LayoutMismatch is Shown {
  fn text(self) -> Text {
    "the tracker's layout names other percentiles than the one given"
  }
}

// Lays out markers for percentiles from 0 to 100, so the median is 50 and not 0.5. They may come in
// any order, and may repeat. There's a marker for each, one for the minimum, one for the maximum,
// and one halfway between each two of those.
pub fn Layout.new(percents: [F64]) -> Layout fails BadPercentile {
  claim succeeds == every percent in percents { 0.0 <= percent <= 100.0 }
  claim if succeeds { identical(result.named_percents(), percents) }
  claim if succeeds {
    every percent in percents { is_among(percent, result.marker_percents()) }
  }

  claim if succeeds { result.marker_count() <= 2 * percents.size + 3 }

  for percent in percents { check_percent(percent) }

  var inner = percents.filter(percent => 0.0 < percent < 100.0)
  inner.sort()
  prove every percent in percents {
    if 0.0 < percent < 100.0 { is_among(percent, inner) }
  }

  inner.dedup()
  prove every percent in percents {
    if 0.0 < percent < 100.0 { is_among(percent, inner) }
  }

  var marked: List<F64> = [0.0]
  for at, percent in inner {
    invariant marked.size == 2 * at + 1 and marked[0] == 0.0
    invariant every done in 0..at { marked[2 * done + 2] == inner[done] }

    mark_up_to(edit marked, percent)
  }

  mark_up_to(edit marked, 100.0)

  var watched = List.filled_by(inner.size, at => Watched { percent: inner[at], at: 2 * at + 2 })
  if inner.is_empty() { watched.push(Watched { percent: 50.0, at: 1 }) }

  Layout { percents: Frozen.of(Percents { named: copy percents, inner, marked, watched }) }
}

fn mark_up_to(edit marked: List<F64>, percent: F64) {
  proved require marked.size > 0

  halfway = (marked[marked.size - 1] + percent) / 2.0
  marked.push(halfway)
  marked.push(percent)
}

pub fn check_percent(percent: F64) fails BadPercentile {
  if not (0.0 <= percent <= 100.0) { fail BadPercentile { percent } }
}

// The percentiles that were asked for, just as they were given.
pub fn Layout.named_percents(self) -> [F64] { @percents.named }

// The percentile that each marker follows, rising from 0 to 100.
pub fn Layout.marker_percents(self) -> [F64] { @percents.marked }

pub fn Layout.marker_count(self) -> Size { @percents.marked.size }

// The markers of the named percentiles, in rising order. That leaves out 0 and 100, which are
// exact. If no other was named, it's the middle marker.
internal fn Layout.watched_markers(self) -> [Watched] { @percents.watched }

// The named percentiles apart from 0 and 100, once each and in rising order.
internal fn Layout.inner_percents(self) -> [F64] { @percents.inner }

// Whether another layout names the same percentiles, apart from 0 and 100, and so has the same
// markers.
internal fn Layout.matches(self, inner_percents: [F64]) -> Bool {
  @percents.inner == inner_percents
}

spec fn is_watched(percent: F64, named: [F64]) -> Bool {
  names_only_ends = every other in named { other == 0.0 or other == 100.0 }
  if names_only_ends { percent == 50.0 } else { 0.0 < percent < 100.0 and is_among(percent, named) }
}

spec fn is_among(percent: F64, percents: [F64]) -> Bool {
  any other in percents { other == percent }
}
