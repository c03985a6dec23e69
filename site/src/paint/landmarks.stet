// Rings each feature of a revealed moon, and says how wide it is. The origin is the chart's middle.
import browser
import ../rules/moon { Landmark, Moon }
import ../words { kilometers_text }
import ./brush { Pen, circle, label, line, stroke }
import ./colors { brass }
import ./layout { Layout }

// `size` is the lettering's, and `inset` is how far the tag stands in from the edges of its corner.
data Tag { lines: List<Text>, size: F64, width: F64, height: F64, inset: F64 }

// The tags go in the corners round the chart, where they hide nothing. Two never share one.
pub fn paint_landmarks(pen: Pen, layout: Layout, moon: Moon, degrees: Int) {
  for i, mark in moon.landmarks.sorted_by(mark => -mark.center.turned(degrees).y) {
    width = moon.outline.width_at(mark.center)
    tag = Tag.fitted(layout, tag_text(moon, mark))
    center = layout.offset_of(mark.center.turned(degrees))
    is_on_top = if moon.landmarks.size == 1 { center.1 < 0.0 } else { i == 0 }
    (x, y) = tag.offset(layout)
    place = (x.copysign(center.0), if is_on_top { -y } else { y })
    paint_ring(pen, center, layout.pixels(width / 2), place)
    tag.paint(pen, place)
  }
}

fn tag_text(moon: Moon, mark: Landmark) -> Text {
  "{mark.feature.title}, {kilometers_text(moon.outline.width_at(mark.center))} km"
}

// A phone's corners are too small for one long line.
fn Tag.fitted(layout: Layout, text: Str) -> Tag {
  if not layout.is_small() {
    width = 18.0 + 6.8 * F64(text.char_count())
    return Tag { lines: [text], size: 12.0, width, height: 24.0, inset: 8.0 }
  }

  var lines = List<Text>(), longest = 0
  for part in text.split_text(", ") {
    lines.push(part)
    longest = max(longest, part.char_count())
  }

  size = (layout.height / 28.0).clamp(9.0, 12.0)
  Tag { lines, size, width: size * (0.8 + 0.6 * F64(longest)), height: 2.35 * size, inset: 2.0 }
}

// How far the tag's middle is from the chart's, across and down.
fn Tag.offset(self, layout: Layout) -> (F64, F64) {
  corner = layout.height / 2.0 - @inset
  (corner - @width / 2.0, corner - @height / 2.0)
}

fn paint_ring(pen: Pen, center: (F64, F64), radius: F64, tag: (F64, F64)) {
  (x, y) = center
  circle(pen, x, y, radius)
  stroke(pen, brass, 1.5, dash: 3.0)
  toward_tag = (tag.1 - y).atan2(tag.0 - x)
  line(pen, (x + radius * toward_tag.cos(), y + radius * toward_tag.sin()), tag, brass, 0.8)
}

fn Tag.paint(self, pen: Pen, center: (F64, F64)) {
  (x, y) = center
  pen.begin_path()
  pen.round_rect(x - @width / 2.0, y - @height / 2.0, @width, @height, @size)
  pen.fill_style = "#0a0f1f"
  pen.fill()
  stroke(pen, brass, 0.8)
  for i, text in @lines {
    down = 1.05 * @size * (F64(i) - F64(@lines.size - 1) / 2.0)
    label(pen, text, x, y + down + @size / 12.0, brass, size: @size)
  }
}
