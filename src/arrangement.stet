// Decides which of a panel's subjects get labels, and in what order they look for places.
import ./layouts { Label, Layout }
import ./shapes { Point, Rect }
import ./subjects { Subject, loss }

// With more leaders than this, a panel can't be read. The regions that are left keep their
// tooltips.
const max_leaders = 40

// The first labels of a group can wall in later ones, and are less likely to if they all stand
// further out. So a group is tried at each of these extra distances, in pixels.
const distances = [0, 15, 40]
const attempts_per_distance = 2  // The second lets those that the first missed go ahead.

// Where a label found no place, none as wide is tried again from the same square of this side.
const spot_side = 32

// Returns the labels, and how many marks, mirrors and used regions got none.
pub fn arrange(subjects: [Subject], space: Rect) -> (List<Label>, Int) {
  var layout = Layout(space, subjects), queue = List<Subject>()

  // First, a subject that has room is labeled inside. The others queue for a leader.
  for subject in subjects {
    if subject.ink != :untouched and not layout.add_inside(subject) { queue.push(subject) }
  }

  // Second, as many as can have a leader are arranged together, from the front of the queue.
  queue.sort_by(subject => subject.rank())
  front = queue.first_items(max_leaders)
  rest = queue[front.size..]
  for subject in rest { layout.avoid(subject) }
  layout = arrange_group(layout, front)

  // Third, the rest of the queue gets the leaders that those couldn't use.
  hand_out_spare_leaders(edit layout, rest)

  // Last, untouched space speaks for itself, so it only gets what room is left.
  for subject in subjects {
    if subject.ink == :untouched { layout.add_centered(subject) }
  }

  (layout.labels, queue.size - layout.leader_count())
}

// One way to label a group, and the subjects that it has no place for.
data Attempt { layout: Layout, missed: List<Subject> }

// A tie goes to the earlier attempt.
fn better_of(take earlier: Attempt, take later: Attempt) -> Attempt {
  if loss(later.missed) < loss(earlier.missed) { later } else { earlier }
}

// Returns `start` with labels beside as many of the group as possible, going by their `loss`.
fn arrange_group(start: Layout, group: [Subject]) -> Layout {
  best = best_at_any_distance(start, group)
  if best.missed.is_empty() { return best.layout }

  // The distance that suits a crowd of marks can cost regions elsewhere their labels. So what's
  // missing is tried again without it, around all the best attempt's labels, or just its marks'.
  labels = best.layout.labels[start.labels.size..]
  marks = labels.filter(label => label.subject.ink == :marked)
  better_of(
    attempt_around(labels, copy start, group),
    attempt_around(marks, copy start, group),
  ).layout
}

// Stops at the first attempt that labels the whole group.
fn best_at_any_distance(start: Layout, group: [Subject]) -> Attempt {
  var best = Attempt { layout: copy start, missed: group }, order = copy group
  for distance in distances {
    for _ in 0..attempts_per_distance {
      latest = attempt_in_order(copy start, order, distance)
      if latest.missed.is_empty() { return latest }
      order.sort_by(subject => not latest.missed.has(subject))
      best = better_of(best, latest)
    }
  }

  best
}

// Leaves the `kept` labels where they are, and tries the rest of the group.
fn attempt_around(kept: [Label], take layout: Layout, group: [Subject]) -> Attempt {
  for label in kept {
    layout.add(label)
    layout.keep_off(label.subject)
  }

  others = group.filter(subject => not kept.any(label => label.subject == subject))
  attempt_in_order(layout, others, distance: 0)
}

// Gives each subject in turn the nearest place that's `distance` further than usual from them all.
fn attempt_in_order(take layout: Layout, order: [Subject], distance: Int) -> Attempt {
  for subject in order { layout.keep_off(subject, distance) }

  var missed = List<Subject>()
  for subject in order {
    if not layout.add_beside(subject) { missed.push(subject) }
  }

  Attempt { layout, missed }
}

// There may be thousands in the queue, so each gets one try, until few enough are waiting to be
// arranged as a group.
fn hand_out_spare_leaders(edit layout: Layout, queue: [Subject]) {
  var spare = max_leaders - layout.leader_count(), narrowest_missed = Map<Point, Int>()
  for at, subject in queue {
    if spare == 0 { return }
    middle = subject.room.center()
    spot = Point { x: middle.x / spot_side, y: middle.y / spot_side }
    if narrowest_missed.get(spot) is some(width) and width <= subject.label_width() { continue }
    if queue.size - at <= spare {
      layout = arrange_group(layout, queue[at..])
      return
    }

    if layout.add_beside(subject) {
      layout.keep_off(subject)
      spare -= 1
    } else {
      narrowest_missed[spot] = subject.label_width()
    }
  }
}
