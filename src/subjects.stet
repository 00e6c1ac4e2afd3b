// Picks what a panel labels, and works out each label's words and size. A label that doesn't fit
// inside its subject goes beside it, with a leader, which is the line that joins the two.
import ./areas { Area }
import ./curve { Span }
import ./insets { Inset }
import ./layers { Placement, View }
import ./palette { Ink }
import ./shapes { Point, Rect, Segment }

const max_pinless_size = 4  // A pin would hide this many cells.

// These sizes are in pixels.
const char_width = 7    // Slightly more than an 11 pixel monospace font needs.
const text_padding = 4  // On each side, so that the text is clear of its plate's border.
const label_height = 30
pub const corner_radius = 4

// A label that's inside its subject keeps this far from the outline, which would run into its own.
const inside_margin = 2

// A label that's beside a subject keeps this far from it, so that the outline and a little of the
// leader show. A mark has its ring to clear.
const outside_margin = 4
const mark_margin = layers.ring_radius + 1

// A leader stays this far from the left and right of its label, or it would end in the empty space
// outside a rounded corner.
const landing_margin = corner_radius - 1

// A region or a marked run. Its rectangles are in pixels.
pub data Subject {
  title: Text,
  range: Text,
  ink: Ink,
  has_inset: Bool,
  accesses: Int,
  bounds: Rect,
  room: Rect,
  targets: List<Target>,  // The best is first.
  strokes: List<Rect>,    // A mark's outline and ring, which are drawn over the labels.
}

// A label's leader ends in a pin, or at the edge of these squares.
pub type Target = pin(Point) | edge(List<Rect>)

fn Subject.new(placement: Placement, area: Area, span: Span, ink: Ink, insets: [Inset]) -> Subject {
  inset =
    insets.first_where(inset => inset.bank == area.name and inset.span == span and inset.ink == ink)
  room = placement.view.pixels(shapes.room_in(span))
  Subject {
    title: if inset is some(found) { "{found.letter} {ink.short_title}" } else { ink.short_title },
    range: if placement.names_banks and area.is_switched() {
      "{area.name} {span.label()}"
    } else {
      span.label()
    },
    ink,
    has_inset: inset is not none,
    accesses: area.counts_in(span).total(),
    bounds: placement.view.pixels(shapes.bounds(span)),
    room,
    targets: targets_in(placement.view, span, room),
    strokes: if ink == :marked { layers.mark_strokes(placement.view, span) } else { [] },
  }
}

// A pin goes in the middle of the room, or toward a corner if no leader can get out from there.
fn targets_in(view: View, span: Span, room: Rect) -> List<Target> {
  if span.size() <= max_pinless_size {
    return [:edge(shapes.squares(span).map(square => view.pixels(square)))]
  }

  // A corner's pin is an eighth of the way in, and at least as far as the middle of a cell.
  margin = max(min(room.width, room.height) / 8, view.zoom / 2)
  [Target.pin(room.center())] + room.grown(-margin).corners().map(corner => Target.pin(corner))
}

pub fn Subject.label_width(self) -> Int {
  max(@title.size, @range.size) * char_width + 2 * text_padding
}

pub fn Subject.box_at(self, offset: Point) -> Rect {
  width = @label_width()
  middle = @room.center()
  Rect {
    x: middle.x + offset.x - width / 2,
    y: middle.y + offset.y - label_height / 2,
    width,
    height: label_height,
  }
}

pub fn Subject.centered_box(self) -> Rect { @box_at(Point { x: 0, y: 0 }) }

pub fn Subject.surrounds(self, box: Rect) -> Bool { @room.contains(box.grown(inside_margin)) }

pub fn Subject.has_room(self) -> Bool { @surrounds(@centered_box()) }

pub fn Subject.is_clear_of(self, box: Rect) -> Bool {
  not box.overlaps(@bounds.grown(outside_margin))
}

// What labels keep off, if the subject is to have a leader. A large one's bounds may take in a lot
// of empty space, and its leader only needs the room.
pub fn Subject.surroundings(self) -> Rect {
  (if @has_room() { @room } else { @bounds }).grown(
    if @ink == :marked { mark_margin } else { outside_margin }
  )
}

const merit_count = 3

// Which merits the subject lacks. A merit makes its label matter more, and the strongest is first.
fn Subject.lacks(self) -> [Bool; merit_count] {
  [not @has_inset, @ink != :marked, @ink != :registers]
}

// The lowest get a label beside them first. Where the merits are the same, the busiest does.
pub fn Subject.rank(self) -> ([Bool; merit_count], Int) { (@lacks(), -@accesses) }

// How bad it is that these have no label. No number of others makes up for one with a stronger
// merit.
pub fn loss(missed: [Subject]) -> (List<Int>, Int) {
  (List.filled_by(merit_count, i => missed.count(subject => not subject.lacks()[i])), missed.size)
}

// Runs from the subject to the nearest point of its label's box.
pub fn Subject.leader_to(self, target: Target, box: Rect) -> Segment {
  landing = Rect { ..box, x: box.x + landing_margin, width: box.width - 2 * landing_margin }
  match target {
    :pin(from) => Segment { from, to: landing.nearest_to(from) }
    :edge(squares) => {
      // From the nearest point of all, the leader can't pass over any of the subject's cells.
      to = landing.nearest_to(@room.center())
      nearest = squares.min_by(square => square.nearest_to(to).squared_distance(to))
        else panic("a span isn't empty")
      Segment { from: nearest.nearest_to(to), to }
    }
  }
}

pub fn subjects_of(placement: Placement, areas: [Area], insets: [Inset]) -> List<Subject> {
  var subjects = List<Subject>()
  for area in areas {
    for span in area.marks {
      subjects.push(Subject(placement, area, span, :marked, insets))
    }

    for region in area.regions {
      var subject = Subject(placement, area, region.span, palette.ink_for(region.kind), insets)
      subject.title = region.title(subject.title)

      // For code, the mark's label will do, unless an inset's letter needs a place.
      if region.kind == :code and area.is_in_mark(region.span) and not subject.has_inset {
        continue
      }

      subjects.push(subject)
    }
  }

  subjects
}
