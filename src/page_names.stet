// The names of a key's pages in a folder. A `stem`, such as "quiz-10-7", stands for one quiz.

// Pages are numbered from 1.
pub fn key_page_name(stem: Str, number: Int) -> Text {
  if number == 1 { "{stem}-key.svg" } else { "{stem}-key-{number}.svg" }
}

// Returns those of `names` that are this key's pages past the `last` one, in page order.
pub fn key_pages_after(stem: Str, last: Int, names: [Text]) -> List<Text> {
  numbers = names.filter_map(name => page_number(stem, name)).filter(number => number > last)
  numbers.sorted().map(number => key_page_name(stem, number))
}

// Returns the number in a page's name, if it's spelled just as `key_page_name` would spell it.
fn page_number(stem: Str, name: Str) -> Int? {
  number = try name.trim_prefix("{stem}-key-").trim_suffix(".svg").parse_digits(10)
  if key_page_name(stem, number) == name { number } else { none }
}
