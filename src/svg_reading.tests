// Reads back the text in a page that was drawn.

pub data Label { x: Int, y: Int, words: Text }

fn attribute(tag: Str, name: Str) -> Int {
  rest = tag.cut_text(" {name}=\"").1 else panic("no {name} in {tag}")
  rest.cut('"').0.to_int() else panic("{name} isn't a number in {tag}")
}

pub fn labels(svg: Str) -> List<Label> {
  svg.lines().filter_map(line => {
    (tag, content) = (try line.strip_prefix("<text")).cut('>')
    words = (try content).cut('<').0
    Label { x: attribute(tag, "x"), y: attribute(tag, "y"), words }
  })
}

// Returns all of a page's text in the order that it was drawn, as one line.
pub fn words(svg: Str) -> Text { labels(svg).map(label => label.words).join(" ") }
