// A row of question numbers across the page, each at the head of a column. The sheet's working grid
// and the key's strip of answers both have one.
import markup
import ./drawing { Font, accent, content_width, margin, text }
import ./questions { Place }

pub type NumberRow { left: Int, pub readonly column_width: Int }

// The columns are whole pixels wide, so the row is centered in what they leave over.
pub fn NumberRow.new(quiz_size: Size) -> NumberRow {
  column_width = content_width / quiz_size
  NumberRow { left: margin + (content_width - quiz_size * column_width) / 2, column_width }
}

pub fn NumberRow.left_of(self, place: Place) -> Int { @left + place * @column_width }

pub fn NumberRow.middle_of(self, place: Place) -> Int { @left_of(place) + @column_width / 2 }

pub fn NumberRow.number(self, place: Place, baseline: Int) -> Html {
  font = Font { size: 11, color: accent, weight: :bold, anchor: :middle }
  text(@middle_of(place), baseline, font, "{place + 1}")
}
