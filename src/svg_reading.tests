// Reads back the text and the shapes in a page that was drawn.

pub data Label { x: Int, y: Int, size: Int, is_bold: Bool, anchor: Text, words: Text }
pub data Circle { x: Int, y: Int, fill: Text }
pub data Line { x1: Int, y1: Int, x2: Int, y2: Int }

fn attribute(tag: Str, name: Str) -> Text? {
  rest = try tag.replace("'", "\"").cut_text(" {name}=\"").1
  Text(rest.cut('"').0)
}

fn number(tag: Str, name: Str) -> Int {
  (attribute(tag, name) else "").to_int() else panic("{name} isn't a number in {tag}")
}

// Returns what follows the name of each such element, up to the next tag.
fn elements(svg: Str, name: Str) -> List<Str> {
  svg.split('<').filter_map(element => element.strip_prefix(name))
}

pub fn labels(svg: Str) -> List<Label> {
  elements(svg, "text").map(element => Label {
    x: number(element, "x"),
    y: number(element, "y"),
    size: number(element, "font-size"),
    is_bold: attribute(element, "font-weight") == "bold",
    anchor: attribute(element, "text-anchor") else "start",
    words: element.cut('>').1 else panic("{element} isn't closed"),
  })
}

pub fn circles(svg: Str) -> List<Circle> {
  elements(svg, "circle").map(tag => Circle {
    x: number(tag, "cx"),
    y: number(tag, "cy"),
    fill: attribute(tag, "fill") else "",
  })
}

pub fn lines(svg: Str) -> List<Line> {
  elements(svg, "line").map(tag => Line {
    x1: number(tag, "x1"),
    y1: number(tag, "y1"),
    x2: number(tag, "x2"),
    y2: number(tag, "y2"),
  })
}

// Returns all of a page's text in the order that it was drawn, as one line.
pub fn words(svg: Str) -> Text { labels(svg).map(label => label.words).join(" ") }
