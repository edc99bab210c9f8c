// Measures a page's text as it would print, to find any that overlaps or leaves the margins.
import ./drawing { margin, page_height, right_edge }
import ./svg_reading { Label, labels }

// The widths of Helvetica and Arial, in thousandths of the font's size. `drawing.wrap` has only an
// estimate of these.
const regular_widths = [
  (222, "ijl"),
  (278, " ,.Ift"),
  (333, "()r"),
  (500, "Jcksvxyz"),
  (556, "0123456789?–Labdeghnopqu"),
  (611, "FTZ"),
  (667, "ABEKPSVXY"),
  (722, "CDHNRUw"),
  (778, "GOQ"),
  (833, "Mm"),
  (944, "W"),
]

const bold_widths = [
  (278, " ,.Iijl"),
  (333, "()ft"),
  (389, "r"),
  (500, "z"),
  (556, "0123456789–Jaceksvxy"),
  (611, "?FLTZbdghnopqu"),
  (667, "EPSVXY"),
  (722, "ABCDHKNRU"),
  (778, "GOQw"),
  (833, "M"),
  (889, "m"),
  (944, "W"),
]

data Extent { left: Int, right: Int, top: Int, bottom: Int }

fn char_width(char: Char, is_bold: Bool) -> Int {
  widths = if is_bold { bold_widths[..] } else { regular_widths[..] }
  (widths.first_where(((_, chars)) => chars.contains("{char}")) else panic("{char} has no width")).0
}

fn extent(label: Label) -> Extent {
  width = label.size * label.words.char_list().sum(char => char_width(char, label.is_bold)) / 1000
  left = label.x - match label.anchor {
    "start" => 0
    "middle" => width / 2
    else => width
  }

  Extent {
    left,
    right: left + width,
    top: label.y - label.size * 3 / 4,
    bottom: label.y + label.size / 5,
  }
}

fn Extent.overlaps(self, other: Extent) -> Bool {
  @left < other.right and other.left < @right and @top < other.bottom and other.top < @bottom
}

// Describes each piece of text that's out of place.
pub fn misfits(svg: Str) -> List<Text> {
  drawn = labels(svg)
  extents = drawn.map(label => extent(label))
  var found = List<Text>()
  for at, here in extents {
    if here.left < margin or here.right > right_edge or here.top < 0 or here.bottom > page_height {
      found.push("'{drawn[at].words}' leaves the margins")
    }

    if extents[..at].find_where(earlier => earlier.overlaps(here)) is some(other) {
      found.push("'{drawn[at].words}' overlaps '{drawn[other].words}'")
    }
  }

  found
}

test "text that collides or runs over is found" {
  font = drawing.Font { size: 10 }
  parts = [
    drawing.text(100, 200, font, "mmm"),
    drawing.text(120, 205, font, "i"),
    drawing.text(125, 195, font, "l"),
    drawing.text(right_edge - 9, 300, font, "W."),
  ]
  expect misfits(drawing.page("", parts)) == ["'i' overlaps 'mmm'", "'W.' leaves the margins"]
}
