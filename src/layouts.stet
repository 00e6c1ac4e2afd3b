// A panel's labels so far, and where one more can go. arrangement.stet decides whose turn it is.
import ./shapes { Point, Rect, Segment }
import ./stencils { Stencil }
import ./subjects { Subject }

// A label keeps this many pixels from other labels and the panel's edge, so that borders don't
// merge.
const label_gap = 3

// A leader stays more than this many pixels from other labels, and from their pins, so that it
// doesn't seem to end there.
const clearance = 2

// A label may go anywhere on a square grid around the middle of its subject.
const grid_step = 10   // in pixels
const grid_reach = 20  // in steps, each way
const grid_side = 2 * grid_reach + 1

// The grid's points, nearest first. A label is wider than it's tall, so a move up or down counts
// for more than one to the side.
const offsets: List<Point> = List
  .filled_by(grid_side * grid_side, i => Point {
    x: (i % grid_side - grid_reach) * grid_step,
    y: (i / grid_side - grid_reach) * grid_step,
  })
  .sorted_by(offset => offset.x * offset.x + 2 * offset.y * offset.y)

pub data Label { subject: Subject, box: Rect, leader: Segment? = none }

pub type Layout {
  space: Rect,
  pub readonly labels: List<Label> = [],
  taken: Stencil,    // The labels' boxes, and what they have to keep off.
  waiting: Stencil,  // The subjects that may get a leader later, which labels keep off if they can.
}

// Starts with no labels, and with what the marks need.
pub fn Layout.new(space: Rect, subjects: [Subject]) -> Layout {
  var taken = Stencil(space)
  for subject in subjects {
    for stroke in subject.strokes { taken.add(stroke) }

    // No leader could reach a small mark that's under its region's label.
    if subject.ink == :marked and not subject.has_room() {
      taken.add(subject.room.grown(clearance))
    }
  }

  Layout { space, taken, waiting: Stencil(space) }
}

pub fn Layout.add(edit self, take label: Label) {
  @taken.add(label.box.grown(label_gap))
  @labels.push(label)
}

pub fn Layout.leader_count(self) -> Int { @labels.count(label => label.leader is not none) }

// No later label goes on the subject, or within `distance` more pixels of it than usual.
pub fn Layout.keep_off(edit self, subject: Subject, distance: Int = 0) {
  @taken.add(subject.surroundings().grown(distance))
}

// A later label only goes on the subject if it has no other place.
pub fn Layout.avoid(edit self, subject: Subject) { @waiting.add(subject.surroundings()) }

// Adds a label inside the subject, or returns false. A region shares its room with its marks, so
// its label may have to move off the middle.
pub fn Layout.add_inside(edit self, subject: Subject) -> Bool {
  if not subject.has_room() { return false }
  offset = offsets.first_where(each_offset => {
    box = subject.box_at(each_offset)
    subject.surrounds(box) and not @taken.overlaps(box)
  }) else return false

  @add(Label { subject, box: subject.box_at(offset) })
  true
}

// Adds a label in the very middle of the subject, if it has room and that place is free.
pub fn Layout.add_centered(edit self, subject: Subject) {
  box = subject.centered_box()
  if subject.has_room() and @is_free(box) { @add(Label { subject, box }) }
}

// Adds the nearest label that's free and whose leader crosses nothing, or returns false.
pub fn Layout.add_beside(edit self, subject: Subject) -> Bool {
  boxes = @boxes_for(subject)
  var suspect = 0  // The label that blocked the last leader will probably block the next.
  for target in subject.targets {
    for box in boxes {
      leader = subject.leader_to(target, box)
      if @labels.get(suspect) is some(label) and label.blocks(leader) { continue }
      if @labels.find_where(label => label.blocks(leader)) is some(blocker) {
        suspect = blocker
      } else if @is_free(box) {
        @add(Label { subject, box, leader })
        return true
      }
    }
  }

  false
}

// The nearest are first, but those that would hide a waiting subject come after all the others.
fn Layout.boxes_for(self, subject: Subject) -> List<Rect> {
  var boxes = List<Rect>(), hiding = List<Rect>()
  for offset in offsets {
    box = subject.box_at(offset)
    if not @has_space_for(box) or not subject.is_clear_of(box) { continue }
    if @waiting.overlaps(box) { hiding.push(box) } else { boxes.push(box) }
  }

  boxes + hiding
}

fn Layout.has_space_for(self, box: Rect) -> Bool {
  @space.contains(box.grown(label_gap)) and not @taken.overlaps(box)
}

fn Layout.is_free(self, box: Rect) -> Bool {
  @has_space_for(box)
    and not @labels.any(label => label.leader is some(leader) and is_near(leader, box))
}

fn Label.blocks(self, leader: Segment) -> Bool {
  if is_near(leader, @box) { return true }
  own = @leader else return false
  own.meets(leader) or is_near(leader, own.from.box()) or is_near(own, leader.from.box())
}

fn is_near(leader: Segment, box: Rect) -> Bool { leader.touches(box.grown(clearance)) }
