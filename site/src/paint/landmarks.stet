// Rings each feature of a revealed moon, and says how wide it is. The origin is the chart's middle.
import browser
import ../rules/moon { Landmark, Moon }
import ../words { kilometers_text }
import ./brush { Pen, brass, circle, label, line, stroke }
import ./layout { Layout }

const tag_height = 24.0
const margin = 8.0

// The tags go in the corners round the chart, where they hide nothing. Two never share one.
pub fn paint_landmarks(pen: Pen, layout: Layout, moon: Moon, degrees: Int) {
  corner = layout.height / 2.0 - margin
  for i, mark in moon.landmarks.sorted_by(mark => -mark.center.turned(degrees).y) {
    width = moon.outline.width_at(mark.center)
    text = tag_text(moon, mark)
    tag_width = 18.0 + 6.8 * F64(text.char_count())
    center = layout.offset_of(mark.center.turned(degrees))
    is_on_top = if moon.landmarks.size == 1 { center.1 < 0.0 } else { i == 0 }
    tag_y = (corner - tag_height / 2.0) * (if is_on_top { -1.0 } else { 1.0 })
    tag = ((corner - tag_width / 2.0).copysign(center.0), tag_y)
    paint_ring(pen, center, layout.pixels(width / 2), tag)
    paint_tag(pen, text, tag, tag_width)
  }
}

fn tag_text(moon: Moon, mark: Landmark) -> Text {
  "{mark.feature.title}, {kilometers_text(moon.outline.width_at(mark.center))} km"
}

fn paint_ring(pen: Pen, center: (F64, F64), radius: F64, tag: (F64, F64)) {
  (x, y) = center
  circle(pen, x, y, radius)
  stroke(pen, brass, 1.5, dash: 3.0)
  toward_tag = (tag.1 - y).atan2(tag.0 - x)
  line(pen, (x + radius * toward_tag.cos(), y + radius * toward_tag.sin()), tag, brass, 0.8)
}

fn paint_tag(pen: Pen, text: Str, center: (F64, F64), width: F64) {
  (x, y) = center
  pen.begin_path()
  pen.round_rect(x - width / 2.0, y - tag_height / 2.0, width, tag_height, tag_height / 2.0)
  pen.fill_style = "#0a0f1f"
  pen.fill()
  stroke(pen, brass, 0.8)
  label(pen, text, x, y + 1.0, brass)
}
