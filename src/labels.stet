// Labels that stand in rows above a view, each with a line down to what it names, and the round
// badges that they share with the rest of the page.
import markup
import ./ridges { Ridge }
import ./svg { Area, Spot }

pub data Label { target: Spot, badge_class: Text, badge: Text, words: Text }

const row_height = 24.0
pub const badge_radius = 10.0
const words_offset = 15.0
const font_size = 13.0  // as in style.html

// The words go to the right of the badge if there's room, and otherwise to its left.
data Placement { row: Size, left: F64, right: F64, is_flipped: Bool }

// Puts each label in the lowest row where it touches no other.
fn place(labels: [Label], right_edge: F64) -> List<Placement> {
  var placed = List<Placement>()
  for label in labels {
    length = words_offset + svg.text_width(label.words, font_size)
    x = label.target.x
    is_flipped = x + length > right_edge
    (left, right) = if is_flipped {
      (x - length, x + words_offset)
    } else {
      (x - words_offset, x + length)
    }

    var row: Size = 0
    while placed.any(other => other.row == row and other.left < right and left < other.right) {
      row += 1
    }

    placed.push(Placement { row, left, right, is_flipped })
  }

  placed
}

fn badge(class: Str, centre: Spot, mark: Str) -> Html {
  Html.join([
    svg.circle("{class} outlined", centre, badge_radius),
    svg.text("badge middle", centre.x, centre.y + 4.3, mark),
  ])
}

pub fn ridge_class(ridge: Ridge) -> Str {
  if ridge.spare < 0 { "blocked" } else { "ridge" }
}

// The badge of the ridge at `index` in its hop's list.
pub fn ridge_badge(ridge: Ridge, index: Size, centre: Spot) -> Html {
  badge(ridge_class(ridge), centre, "{index + 1}")
}

// Returns the labels, and the height that they take above the area.
pub fn draw(labels: [Label], area: Area) -> (Html, F64) {
  var leaders = List<Html>(), tags = List<Html>(), rows = 0
  for index, placement in place(labels, area.right()) {
    label = labels[index]
    centre = Spot { x: label.target.x, y: area.top - 16.0 - row_height * F64(placement.row) }
    leaders.push(svg.line("leader", [centre, label.target]))
    tags.push(badge(label.badge_class, centre, label.badge))
    (class, offset) = if placement.is_flipped {
      ("label end", -words_offset)
    } else {
      ("label", words_offset)
    }

    if not label.words.is_empty() {
      tags.push(svg.text(class, centre.x + offset, centre.y + 4.5, label.words))
    }

    rows = max(rows, placement.row + 1)
  }

  (Html.join(leaders + tags), row_height * F64(rows))
}

test "labels never overlap, or pass the right edge" (spots: List<(u8, u8)>) {
  labels = spots.map(((x, letters)) => Label {
    target: Spot { x: F64(x) * 4.0, y: 0.0 },
    badge_class: "",
    badge: "1",
    words: "x".repeat(letters % 60),
  })

  placed = place(labels, 1020.0)
  for index, one in placed {
    expect one.right <= 1020.0 + words_offset
    expect placed[..index].all(
      other => other.row != one.row or other.right <= one.left or one.right <= other.left
    )
  }
}
