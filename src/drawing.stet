// What the sheet and the key are drawn with: an A4 page, text and a few shapes.
import markup
import unicode/wrapping
import ./wording

// These are in CSS pixels, 96 to the inch.
pub const page_width = 794
pub const page_height = 1123
pub const margin = 56
pub const right_edge = page_width - margin
pub const content_width = right_edge - margin
const bottom_margin = 44
pub const bottom_edge = page_height - bottom_margin
const title_width = 345  // This includes a gap after it.

pub const ink = "#22262e"
pub const faint = "#69707d"
pub const hairline = "#c5cad3"
pub const accent = "#a8352b"
pub const wash = "#f6efe6"
pub const paper = "#ffffff"

pub type Anchor = start | middle | end
pub type Weight = normal | bold

pub data Font { size: Int, color: Str = ink, weight: Weight = :normal, anchor: Anchor = :start }

// `y` is the text's baseline.
pub fn text(x: Int, y: Int, font: Font, words: Str) -> Html {
  """
    <text x="{x}" y="{y}" font-size="{font.size}" font-weight="{font.weight.name}" text-anchor="{font.anchor.name}" fill="{font.color}">{words}</text>

    """
}

pub fn line(x1: Int, y1: Int, x2: Int, y2: Int, color: Str) -> Html {
  "<line x1='{x1}' y1='{y1}' x2='{x2}' y2='{y2}' stroke='{color}'/>\n"
}

pub fn box(x: Int, y: Int, width: Int, height: Int, fill: Str, outline: Str) -> Html {
  "<rect x='{x}' y='{y}' width='{width}' height='{height}' fill='{fill}' stroke='{outline}'/>\n"
}

pub fn circle(x: Int, y: Int, radius: Int, fill: Str, outline: Str) -> Html {
  "<circle cx='{x}' cy='{y}' r='{radius}' fill='{fill}' stroke='{outline}'/>\n"
}

// Returns an SVG file with the title, a subtitle at its right, and `parts` below them.
pub fn page(subtitle: Str, parts: [Html]) -> Text {
  // A long seed takes the subtitle onto a second line.
  font = Font { size: 13, color: faint, anchor: :end }
  lines = wrap(subtitle, font, content_width - title_width)
  var heading = List.filled_by(
    lines.size,
    row => text(right_edge, 80 - 16 * (lines.size - 1 - row), font, lines[row]),
  )
  heading.push(box(margin, 94, content_width, 1, accent, accent))

  svg: Html = """
    <svg xmlns="http://www.w3.org/2000/svg" width="210mm" height="297mm" viewBox="0 0 {page_width} {page_height}" font-family="Helvetica, Arial, 'Liberation Sans', sans-serif">
    <rect width="100%" height="100%" fill="{paper}"/>
    <text x="{margin}" y="80" font-family="Georgia, 'Liberation Serif', serif" font-size="34" fill="{ink}">{wording.title}</text>
    {heading}{parts}</svg>

    """
  svg.xml()
}

// SVG doesn't wrap text, so this does, by widths that are about Helvetica's or a little over.
pub fn wrap(words: Str, font: Font, width: Int) -> List<Text> {
  wrapping.at_spaces(
    words,
    F64(width),
    part => F64(font.size) * part.char_list().sum(char => width_in_ems(char)),
  )
}

table width_in_ems(char: Char) -> F64 {
  ' ' or ',' or '.' or 'f' or 'i' or 'j' or 'l' or 't' or 'I' => 0.28
  'r' or '(' or ')' => 0.34
  'm' or 'w'        => 0.84
  'M' or 'W'        => 0.95
  'A'..='Z'         => 0.78
  else              => 0.56
}
