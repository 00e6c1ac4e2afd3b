// Finds places for a panel's labels: inside the subjects that have room, and beside the others.
import ./shapes { Point, Rect, Segment }
import ./stencils { Stencil }
import ./subjects { Subject, loss }

// A label keeps this many pixels from other labels and the panel's edge, so that borders don't
// merge.
const label_gap = 3

// A leader stays more than this many pixels from other labels, and from their pins, so that it
// doesn't seem to end there.
const clearance = 2

// With more leaders than this, a panel can't be read. The regions that are left keep their
// tooltips.
const max_leaders = 40

// Where a label found no place, none as wide is tried again from the same square of this side.
const spot_side = 32

// A label may go anywhere on a square grid around the middle of its subject.
const grid_step = 10   // in pixels
const grid_reach = 20  // in steps, each way
const grid_side = 2 * grid_reach + 1

// The grid's points, nearest first. A label is wider than it's tall, so a move up or down counts
// for more than one to the side.
const offsets: List<Point> = List
  .filled_by(grid_side * grid_side, i => Point {
    x: (i % grid_side - grid_reach) * grid_step,
    y: (i / grid_side - grid_reach) * grid_step,
  })
  .sorted_by(offset => offset.x * offset.x + 2 * offset.y * offset.y)

pub data Label { subject: Subject, box: Rect, leader: Segment? = none }

// A region shares its room with its marks, so its label may have to move off the middle.
fn box_inside(subject: Subject, taken: Stencil) -> Rect? {
  if not subject.has_room() { return none }
  offset = try offsets.first_where(each_offset => {
    box = subject.box_at(each_offset)
    subject.surrounds(box) and not taken.overlaps(box)
  })

  subject.box_at(offset)
}

// The labels so far. `taken` has their boxes, and what they have to keep off. `waiting` has the
// subjects that may get a leader later, which they keep off if they can.
data Layout { space: Rect, labels: List<Label> = [], taken: Stencil, waiting: Stencil }

// Starts with no labels, and with what the marks need.
fn Layout.new(space: Rect, subjects: [Subject]) -> Layout {
  var taken = Stencil(space)
  for subject in subjects {
    for stroke in subject.strokes { taken.add(stroke) }

    // No leader could reach a small mark that's under its region's label.
    if subject.ink == :marked and not subject.has_room() {
      taken.add(subject.room.grown(clearance))
    }
  }

  Layout { space, taken, waiting: Stencil(space) }
}

fn Layout.add(edit self, take label: Label) {
  @taken.add(label.box.grown(label_gap))
  @labels.push(label)
}

// Returns the labels, and how many marks, mirrors and used regions got none.
pub fn arrange(subjects: [Subject], space: Rect) -> (List<Label>, Int) {
  var layout = Layout(space, subjects), small = List<Subject>()
  for subject in subjects {
    if subject.ink == :untouched { continue }
    if box_inside(subject, layout.taken) is some(box) {
      layout.add(Label { subject, box })
    } else {
      small.push(subject)
    }
  }

  small.sort_by(subject => subject.rank())
  first = small.first_items(max_leaders)
  rest = small[first.size..]
  for subject in rest { layout.waiting.add(subject.surroundings()) }
  layout = layout.with_callouts(first)
  layout.add_spare_callouts(rest)
  missed = small.size - layout.leader_count()

  // Untouched space speaks for itself, so it only gets what room is left.
  for subject in subjects {
    if subject.ink == :untouched and subject.has_room() and layout.is_free(subject.centered_box()) {
      layout.add(Label { subject, box: subject.centered_box() })
    }
  }

  (layout.labels, missed)
}

// Labels each subject in turn, and returns those that it couldn't. `distance` is extra space that's
// kept free around them all.
fn Layout.add_callouts(edit self, subjects: [Subject], distance: Int) -> List<Subject> {
  for subject in subjects { @taken.add(subject.surroundings().grown(distance)) }

  var missed = List<Subject>()
  for subject in subjects {
    if not @add_callout(subject) { missed.push(subject) }
  }

  missed
}

// The first labels can wall in later ones. So this tries again with those that were missed going
// first, and with all the labels further out, and keeps the best.
fn Layout.with_callouts(self, subjects: [Subject]) -> Layout {
  var best = copy self, least = loss(subjects), order = copy subjects
  for distance in [0, 0, 15, 15, 40, 40] {
    var attempt = copy self
    missed = attempt.add_callouts(order, distance)
    if missed.is_empty() { return attempt }
    if loss(missed) < least { (best, least) = (attempt, loss(missed)) }
    order.sort_by(subject => not missed.has(subject))
  }

  // The distance that suits a crowd of marks can cost regions elsewhere their labels. So without
  // it, this tries those that were missed once more, and then all but the marks that have a label.
  chosen = best.labels[@labels.size..]
  (topped_up, missed) = @keeping(chosen, subjects)
  (redone, still_missed) = @keeping(chosen.filter(label => label.subject.ink == :marked), subjects)
  if loss(still_missed) < loss(missed) { redone } else { topped_up }
}

// Adds these labels, tries the subjects that they leave out, and returns those that it missed too.
fn Layout.keeping(self, kept: [Label], subjects: [Subject]) -> (Layout, List<Subject>) {
  var layout = copy self
  for label in kept {
    layout.add(label)
    layout.taken.add(label.subject.surroundings())
  }

  others = subjects.filter(subject => not kept.any(label => label.subject == subject))
  missed = layout.add_callouts(others, 0)
  (layout, missed)
}

fn Layout.leader_count(self) -> Int { @labels.count(label => label.leader is not none) }

// Gives the leaders that are left to the subjects in turn. There may be thousands, so each gets one
// try, until few enough are waiting to be arranged together.
fn Layout.add_spare_callouts(edit self, queue: [Subject]) {
  var spare = max_leaders - @leader_count(), narrowest_missed = Map<Point, Int>()
  for at, subject in queue {
    if spare == 0 { return }
    middle = subject.room.center()
    spot = Point { x: middle.x / spot_side, y: middle.y / spot_side }
    if narrowest_missed.get(spot) is some(width) and width <= subject.label_width() { continue }
    if queue.size - at <= spare {
      self = @with_callouts(queue[at..])
      return
    }

    if @add_callout(subject) {
      @taken.add(subject.surroundings())
      spare -= 1
    } else {
      narrowest_missed[spot] = subject.label_width()
    }
  }
}

// Adds the nearest label that's free and whose leader crosses nothing, or returns false.
fn Layout.add_callout(edit self, subject: Subject) -> Bool {
  boxes = @boxes_for(subject)
  var suspect = 0  // The label that blocked the last leader will probably block the next.
  for target in subject.targets {
    for box in boxes {
      leader = subject.leader_to(target, box)
      if @labels.get(suspect) is some(label) and label.blocks(leader) { continue }
      if @labels.find_where(label => label.blocks(leader)) is some(blocker) {
        suspect = blocker
      } else if @is_free(box) {
        @add(Label { subject, box, leader })
        return true
      }
    }
  }

  false
}

// The nearest are first, but those that would hide a waiting subject come after all the others.
fn Layout.boxes_for(self, subject: Subject) -> List<Rect> {
  var boxes = List<Rect>(), hiding = List<Rect>()
  for offset in offsets {
    box = subject.box_at(offset)
    if not @has_space_for(box) or not subject.is_clear_of(box) { continue }
    if @waiting.overlaps(box) { hiding.push(box) } else { boxes.push(box) }
  }

  boxes + hiding
}

fn Layout.has_space_for(self, box: Rect) -> Bool {
  @space.contains(box.grown(label_gap)) and not @taken.overlaps(box)
}

fn Layout.is_free(self, box: Rect) -> Bool {
  @has_space_for(box)
    and not @labels.any(label => label.leader is some(leader) and is_near(leader, box))
}

fn Label.blocks(self, leader: Segment) -> Bool {
  if is_near(leader, @box) { return true }
  own = @leader else return false
  own.meets(leader) or is_near(leader, own.from.box()) or is_near(own, leader.from.box())
}

fn is_near(leader: Segment, box: Rect) -> Bool { leader.touches(box.grown(clearance)) }
