// Reads the grids on a page of the key as a person would: by the letters at the left of each, and
// the numbers above it. It knows nothing of how they were laid out.
import ./drawing { accent, ink, paper }
import ./svg_reading { Label, circles, labels, lines }

pub data Grid {
  heading: Text,  // The heading that it stands beside.
  // The marks under each question, from A down to E. "o" is a ring, "#" a black dot, "@" a red dot,
  // "x" a cross and "." an empty cell.
  columns: List<Text>,
}

const label_size = 7
const heading_size = 14

data Mark { x: Int, y: Int, sign: Text }

fn marks(page: Str) -> List<Mark> {
  dots = circles(page).map(dot => Mark {
    x: dot.x,
    y: dot.y,
    sign: if dot.fill == paper {
      "o"
    } else if dot.fill == ink {
      "#"
    } else if dot.fill == accent {
      "@"
    } else {
      "?"
    },
  })

  strokes = lines(page).filter(line => line.y1 != line.y2).map(line => Mark {
    x: (line.x1 + line.x2) / 2,
    y: (line.y1 + line.y2) / 2,
    sign: if (line.x1 < line.x2) == (line.y1 < line.y2) { "\\" } else { "/" },
  })

  dots + strokes
}

pub fn grids(page: Str, quiz_size: Size) -> List<Grid> {
  on_page = labels(page)
  marked = marks(page)
  on_page
    .filter(label => label.size == label_size and label.words == "A")
    .map(corner => grid_at(corner, on_page, marked, quiz_size))
}

// `corner` is the label of the grid's first row.
fn grid_at(corner: Label, on_page: [Label], marked: [Mark], quiz_size: Size) -> Grid {
  small = on_page.filter(label => label.size == label_size)
  rows = small
    .filter(label => label.x == corner.x and label.y >= corner.y)
    .sorted_by(label => label.y)[..5]
  expect rows.map(row => row.words).join("") == "ABCDE"

  // Some columns have no number, but they're evenly spaced between those that do.
  numbers =
    small.filter(label => corner.y - 2 * label_size < label.y < corner.y and label.x > corner.x)
  first = numbers.first_where(label => label.words == "1") else panic("no column is numbered 1")
  third = numbers.first_where(label => label.words == "3") else panic("no column is numbered 3")
  pitch = (third.x - first.x) / 2
  expect numbers.size >= quiz_size / 2
  expect numbers.all(
    label => label.words == "{(label.x - first.x) / pitch + 1}" and (label.x - first.x) % pitch == 0
  )

  inside = marked.filter(mark => mark.x > corner.x and first.y < mark.y < rows[4].y + label_size)
  var columns = List<Text>(), read = 0
  for place in 0..quiz_size {
    var column = ""
    for row in rows {
      // A label's y is its baseline, so a mark that's level with it is a little higher.
      signs = inside
        .filter(mark => mark.x == first.x + place * pitch and 2 <= row.y - mark.y <= 4)
        .map(mark => mark.sign)
      read += signs.size
      column += if signs.is_empty() { "." } else { signs.join("").replace("\\/", "x") }
    }

    columns.push(column)
  }

  expect read == inside.size  // No mark is astray between the cells.
  heading = on_page.filter(label => label.size == heading_size and first.y <= label.y <= rows[4].y)
  Grid { heading: heading.map(label => label.words).join(" "), columns }
}
