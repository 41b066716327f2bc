// The few edges of a group of targets that can decide how it fits.
//
// The outermost target isn't always the one that sticks out furthest, since one further in may have
// a longer label. But an edge can be forgotten if another is at least as far out and has at least
// as long a marker. That leaves at most one edge for each length of marker, on each side.

import ./rivals { Rival, Sight }
import ./scene { Marker, Target }

// An edge's position is in the world, and its marker reaches that many pixels further out.
pub data Edge { position: F64, reach: F64 }

// A group as it's seen along one axis. Its starts are left or top edges, and its ends are right or
// bottom ones.
pub data Profile { starts: List<Edge>, ends: List<Edge> }
  where not starts.is_empty() and not ends.is_empty()

pub data Outline { x: Profile, y: Profile }

pub fn Outline.new(target: Target) -> Outline {
  claim if target.is_valid() { result.encloses(target) }
  claim every rival: Rival {
    if target.is_valid() and rival.shows(target) { rival.holds(result) }
  }

  claim every bound: Marker {
    if is_within(target.marker, bound) { result.is_within(bound) }
  }

  Outline {
    x: Profile { starts: [left_edge(target)], ends: [right_edge(target)] },
    y: Profile { starts: [top_edge(target)], ends: [bottom_edge(target)] },
  }
}

// Returns the outline of the group with one more target in it.
pub fn Outline.including(self, target: Target) -> Outline {
  claim if target.is_valid() { result.encloses(target) }
  claim every other: Target {
    if @encloses(other) { result.encloses(other) }
  }

  claim every rival: Rival {
    if target.is_valid() and rival.shows(target) and rival.holds(self) { rival.holds(result) }
  }

  claim every bound: Marker {
    if is_within(target.marker, bound) and @is_within(bound) { result.is_within(bound) }
  }

  Outline {
    x: @x.including(left_edge(target), right_edge(target)),
    y: @y.including(top_edge(target), bottom_edge(target)),
  }
}

fn Profile.including(self, start: Edge, end: Edge) -> Profile {
  claim if starts_outside(start, start) { result.encloses_start(start) }
  claim if ends_outside(end, end) { result.encloses_end(end) }
  claim every other: Edge {
    if @encloses_start(other) { result.encloses_start(other) }
  }

  claim every other: Edge {
    if @encloses_end(other) { result.encloses_end(other) }
  }

  claim every sight: Sight {
    if sight.holds(self)
        and sight.holds_start(start)
        and sight.holds_end(end)
        and start.position <= end.position {
      sight.holds(result)
    }
  }

  claim every edge in result.starts { identical(edge, start) or is_among(edge, @starts) }
  claim every edge in result.ends { identical(edge, end) or is_among(edge, @ends) }

  Profile { starts: merge(@starts, start, starts_outside), ends: merge(@ends, end, ends_outside) }
}

fn merge(edges: [Edge], new: Edge, is_outside: fn(Edge, Edge) -> Bool) -> List<Edge> {
  if edges.any(edge => is_outside(edge, new)) { return copy edges }
  var merged = edges.filter(edge => not is_outside(new, edge))
  merged.push(new)
  merged
}

// These say whether one edge is drawn at least as far out as another, at every scale.
pub fn starts_outside(a: Edge, b: Edge) -> Bool { a.position <= b.position and a.reach >= b.reach }
pub fn ends_outside(a: Edge, b: Edge) -> Bool { a.position >= b.position and a.reach >= b.reach }

pub fn left_edge(t: Target) -> Edge { Edge { position: t.bounds.left, reach: t.marker.left } }
pub fn top_edge(t: Target) -> Edge { Edge { position: t.bounds.top, reach: t.marker.top } }
pub fn right_edge(t: Target) -> Edge { Edge { position: t.bounds.right, reach: t.marker.right } }
pub fn bottom_edge(t: Target) -> Edge { Edge { position: t.bounds.bottom, reach: t.marker.bottom } }

// Returns the lowest and the highest position in the world, which ignores the markers.
pub fn Profile.extent(self) -> (F64, F64) {
  claim is_lowest(result.0, @starts) and is_highest(result.1, @ends)

  var low = @starts[0].position, high = @ends[0].position
  for start in @starts { low = min(low, start.position) }
  for end in @ends { high = max(high, end.position) }
  (low, high)
}

// Returns the distance in the world from the lowest position to the highest.
pub fn Profile.length(self) -> F64 {
  (low, high) = @extent()
  high - low
}

// Returns the greatest distance of a position from the world's origin.
pub fn Profile.farthest(self) -> F64 {
  (low, high) = @extent()
  max(low.abs(), high.abs())
}

// Returns the pixels that the longest markers on both sides add up to.
pub fn Profile.reach(self) -> F64 {
  claim every bound: Marker {
    (not @is_within(bound.left, bound.right) or result <= bound.left + bound.right)
      and (not @is_within(bound.top, bound.bottom) or result <= bound.top + bound.bottom)
  } by {
    sum_keeps_order(longest(@starts), longest(@ends), bound.left, bound.right)
    sum_keeps_order(longest(@starts), longest(@ends), bound.top, bound.bottom)
  }

  longest(@starts) + longest(@ends)
}

fn longest(edges: [Edge]) -> F64 {
  proved require not edges.is_empty()
  claim any edge in edges { identical(edge.reach, result) }

  edges.max_by(edge => edge.reach)?.reach else panic("there's an edge")
}

// Returns the start and the end whose markers stick out furthest at this scale. Each edge is
// measured from the same origin, since comparing them in pairs would let the roundings add up.
pub fn Profile.outermost(self, scale: F64) -> (Edge, Edge) {
  claim is_among(result.0, @starts) and is_among(result.1, @ends)
  claim every start in @starts { not (@start_at(start, scale) < @start_at(result.0, scale)) }
  claim every end in @ends { not (@end_at(end, scale) > @end_at(result.1, scale)) }

  var first = @starts[0], lowest = @start_at(first, scale)
  for start in @starts {
    invariant is_among(first, @starts) and identical(lowest, @start_at(first, scale))

    pixel = @start_at(start, scale)
    if pixel < lowest {
      first = start
      lowest = pixel
    }
  }

  var last = @ends[0], highest = @end_at(last, scale)
  for end in @ends {
    invariant is_among(last, @ends) and identical(highest, @end_at(last, scale))

    pixel = @end_at(end, scale)
    if pixel > highest {
      last = end
      highest = pixel
    }
  }

  (first, last)
}

// Returns the pixels that the group takes up at this scale, with its markers.
pub fn Profile.span(self, scale: F64) -> F64 {
  (first, last) = @outermost(scale)
  @end_at(last, scale) - @start_at(first, scale)
}

// These say where the tip of an edge's marker is drawn, in pixels from the profile's first start.
pub fn Profile.start_at(self, start: Edge, scale: F64) -> F64 {
  (start.position - @starts[0].position) * scale - start.reach
}

pub fn Profile.end_at(self, end: Edge, scale: F64) -> F64 {
  (end.position - @starts[0].position) * scale + end.reach
}

// Whether each side of the outline has an edge that's at least as far out as the target's.
pub spec fn Outline.encloses(self, target: Target) -> Bool {
  @x.encloses_start(left_edge(target))
    and @x.encloses_end(right_edge(target))
    and @y.encloses_start(top_edge(target))
    and @y.encloses_end(bottom_edge(target))
}

pub spec fn Profile.encloses_start(self, inner: Edge) -> Bool {
  any edge in @starts { starts_outside(edge, inner) }
}

pub spec fn Profile.encloses_end(self, inner: Edge) -> Bool {
  any edge in @ends { ends_outside(edge, inner) }
}

// These say whether no marker reaches further than a bound does, on any side.
pub spec fn is_within(marker: Marker, bound: Marker) -> Bool {
  0 <= marker.left <= bound.left
    and 0 <= marker.top <= bound.top
    and 0 <= marker.right <= bound.right
    and 0 <= marker.bottom <= bound.bottom
}

pub spec fn Outline.is_within(self, bound: Marker) -> Bool {
  @x.is_within(bound.left, bound.right) and @y.is_within(bound.top, bound.bottom)
}

pub spec fn Profile.is_within(self, before: F64, after: F64) -> Bool {
  (every start in @starts { 0 <= start.reach <= before })
    and (every end in @ends { 0 <= end.reach <= after })
}

pub spec fn is_among(edge: Edge, edges: [Edge]) -> Bool {
  any other in edges { identical(other, edge) }
}

// Whether the profile reaches both ways from each of its edges, as it does for valid targets.
pub spec fn Profile.is_ordered(self) -> Bool {
  (every start in @starts {
    any end in @ends { start.position <= end.position }
  })
    and (every end in @ends {
      any start in @starts { start.position <= end.position }
    })
}

// These say whether a position is that of the furthest edge. A NaN leaves that open.
pub spec fn is_lowest(low: F64, edges: [Edge]) -> Bool {
  (any edge in edges { edge.position.is_nan() })
    or ((any edge in edges { edge.position == low })
      and every edge in edges { low <= edge.position })
}

pub spec fn is_highest(high: F64, edges: [Edge]) -> Bool {
  (any edge in edges { edge.position.is_nan() })
    or ((any edge in edges { edge.position == high })
      and every edge in edges { high >= edge.position })
}

proof fn sum_keeps_order(a: F64, b: F64, c: F64, d: F64) {
  claim if 0 <= a <= c and 0 <= b <= d { a + b <= c + d }

  prove if 0 <= a <= c and 0 <= b <= d { a + b <= c + b }
}
