// Writes a panel's labels as SVG. subjects.stet picks them, and arrangement.stet places them.
import markup
import ./areas { Area }
import ./arrangement { arrange }
import ./insets { Inset }
import ./layers { Placement }
import ./layouts { Label }
import ./shapes { Rect, Segment }
import ./subjects { Subject, corner_radius, subjects_of }

const pin_radius = 2

// How far a label's two rows of text are below its top, and the note below the panel's bottom.
const title_baseline = 13
const range_baseline = 25
const note_baseline = 18

// A note below the panel says how many labels didn't fit.
pub fn draw(placement: Placement, areas: [Area], insets: [Inset]) -> Html {
  space = placement.space
  (labels, missed) = arrange(subjects_of(placement, areas, insets), space)
  var leaders: Html = "", boxes: Html = ""
  for label in labels {
    if label.leader is some(leader) { leaders.add(leader_html(label.subject, leader)) }
    boxes.add(label_html(label))
  }

  if missed > 0 {
    note = "{missed.with_commas()} without a label (see the tooltips)"
    boxes.add(
      "<text class='note' x='{space.x}' y='{space.bottom() + note_baseline}'>{note}</text>\n"
    )
  }

  "<g class='labels'>\n{boxes}{leaders}</g>\n"
}

fn leader_html(subject: Subject, leader: Segment) -> Html {
  Segment { from, to } = leader
  pin: Html = if subject.targets[0] is :pin(_) {
    "<circle class='pin' cx='{from.x}' cy='{from.y}' r='{pin_radius}'/>"
  } else {
    ""
  }

  "<path class='leader' d='M{from.x} {from.y}L{to.x} {to.y}'/>{pin}\n"
}

fn label_html(label: Label) -> Html {
  Rect { x, y, width, height } = label.box
  middle = label.box.center().x
  color = label.subject.ink.edge()
  plate: Html = if label.subject.ink == :untouched {
    ""
  } else {
    "<rect class='plate' x='{x}' y='{y}' width='{width}' height='{height}' rx='{corner_radius}' stroke='{color}'/>"
  }

  """
    <g fill='{color}'>{plate}<text class='kind' x='{middle}' y='{y + title_baseline}'>{label.subject.title}</text><text x='{middle}' y='{y + range_baseline}'>{label.subject.range}</text></g>

    """
}
