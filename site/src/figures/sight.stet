// Works out how much of a shape on a cap's skin can be seen. Each of a pose's slices is drawn along
// one upright line, so a point is hidden just when a nearer part of its slice is drawn higher. That
// crest may be the dome, a peak, the brink of a hollow or a wave of the rim.
import ../plane { Point, mix, point }
import ./pose { Pose }

// Where a point is drawn. A hidden one is put on the crest that hides it.
pub data Sighting { at: Point, is_hidden: Bool }

// A place among a pose's slices: x counts them from the left, and y counts their points from the
// front.
type Place = Point

// Follows an outline from the veil's map. Its hidden stretches run along the crests, so the result
// encloses just the part that's in sight, which may be nothing.
pub fn follow(pose: Pose, outline: [Point]) -> List<Sighting> {
  corners = outline.map(at => locate(pose, at))
  var sightings = List<Sighting>()
  for i, corner in corners {
    next = corners[(i + 1) % corners.size]
    if corner.seen_at is some(at) {
      sightings.push(Sighting { at, is_hidden: false })
      if next.seen_at is not none { continue }

      lost = vanishing_place(pose, corner.place, next.place)
      sightings.push(on_crest(pose, lost))
      follow_crests(pose, lost, next.place, edit sightings)
    } else if next.seen_at is none {
      follow_crests(pose, corner.place, next.place, edit sightings)
    } else {
      found = vanishing_place(pose, next.place, corner.place)
      follow_crests(pose, corner.place, found, edit sightings)
      sightings.push(on_crest(pose, found))
    }
  }

  sightings
}

pub fn is_seen(pose: Pose, distance: F64, angle: F64) -> Bool {
  not is_hidden(pose, pose.among_slices(distance, angle))
}

// The stretches that are in sight, of a line that runs out over the skin through these distances.
pub fn stretches(pose: Pose, angle: F64, distances: [F64]) -> List<List<F64>> {
  var found = List<List<F64>>(), stretch = List<F64>()
  for i, distance in distances {
    if is_seen(pose, distance, angle) {
      if i > 0 and stretch.is_empty() {
        stretch.push(last_seen(pose, angle, distance, distances[i - 1]))
      }

      stretch.push(distance)
    } else if stretch.last() is some(before) {
      found.push(stretch + [last_seen(pose, angle, before, distance)])
      stretch.clear()
    }
  }

  if not stretch.is_empty() { found.push(stretch) }
  found
}

// The distance between these two where a line is about to go out of sight.
fn last_seen(pose: Pose, angle: F64, seen: F64, hidden: F64) -> F64 {
  var before = seen, after = hidden
  for _ in 0..4 {
    middle = mix(before, after, 0.5)
    if is_seen(pose, middle, angle) { before = middle } else { after = middle }
  }

  before
}

data Corner { place: Place, seen_at: Point? }

fn locate(pose: Pose, on_map: Point) -> Corner {
  (distance, angle) = (pose.form.distance_at(on_map.length()), on_map.y.atan2(on_map.x))
  place = pose.among_slices(distance, angle)
  Corner {
    place,
    seen_at: if is_hidden(pose, place) { none } else { pose.on_skin(distance, angle) },
  }
}

fn is_hidden(pose: Pose, place: Place) -> Bool {
  (slice, share) = split(place.x, pose.slices.size)
  (left, right) = (pose.slices[slice], pose.slices[slice + 1])
  (step, rest) = split(place.y, left.size)
  height = mix(
    pose.drawn_height(left[step].mix(left[step + 1], rest)),
    pose.drawn_height(right[step].mix(right[step + 1], rest)),
    share,
  )
  for nearer in reverse 0..=step {
    if mix(pose.drawn_height(left[nearer]), pose.drawn_height(right[nearer]), share) > height {
      return true
    }
  }

  false
}

// The place between these two where an edge has just gone out of sight.
fn vanishing_place(pose: Pose, seen: Place, hidden: Place) -> Place {
  var before = seen, after = hidden
  for _ in 0..6 {
    middle = before.mix(after, 0.5)
    if is_hidden(pose, middle) { after = middle } else { before = middle }
  }

  after
}

// A crest bends at each slice, as the skyline does, so this adds a point at each one that's passed.
fn follow_crests(pose: Pose, from: Place, to: Place, edit sightings: List<Sighting>) {
  (first, _) = split(from.x, pose.slices.size)
  (last, _) = split(to.x, pose.slices.size)
  for i in 0..(last - first).abs() {
    slice = if first < last { first + 1 + i } else { first - i }
    back = mix(from.y, to.y, (F64(slice) - from.x) / (to.x - from.x))
    sightings.push(Sighting { at: crest(pose, pose.slices[slice], back), is_hidden: true })
  }
}

fn on_crest(pose: Pose, place: Place) -> Sighting {
  (slice, share) = split(place.x, pose.slices.size)
  (left, right) = (pose.slices[slice], pose.slices[slice + 1])
  between = List.filled_by(left.size, i => left[i].mix(right[i], share))
  Sighting { at: crest(pose, between, place.y), is_hidden: true }
}

// The highest that a slice is drawn, from the front rim to this many points back.
fn crest(pose: Pose, slice: [Point], back: F64) -> Point {
  (step, rest) = split(back, slice.size)
  pose.highest([pose.highest(slice[..=step]), slice[step].mix(slice[step + 1], rest)])
}

// Which gap between `count` things a position is in, and how far through it.
fn split(position: F64, count: Size) -> (Int, F64) {
  gap = position.to_int_clamped(0, count - 2)
  (gap, position - F64(gap))
}
