// The names of a quiz's pages in a folder.
import ./editions { Edition }

// The stem, such as "quiz-10-7-hard", names the edition, so one quiz's files never replace
// another's.
pub type PageNames { stem: Text }

pub fn PageNames.new(edition: Edition) -> PageNames {
  var stem = "quiz-{edition.size}-{edition.seed}"
  if edition.level is some(level) { stem += "-{level.name}" }
  PageNames { stem }
}

pub fn PageNames.sheet(self) -> Text { "{@stem}.svg" }

// Pages are numbered from 1.
pub fn PageNames.key_page(self, number: Int) -> Text {
  if number == 1 { "{@stem}-key.svg" } else { "{@stem}-key-{number}.svg" }
}

// Returns those of `names` that are this key's pages past the `last` one, in page order.
pub fn PageNames.key_pages_after(self, last: Int, names: [Text]) -> List<Text> {
  numbers = names.filter_map(name => @page_number(name)).filter(number => number > last)
  numbers.sorted().map(number => @key_page(number))
}

// Returns the number in a page's name, if it's spelled just as `key_page` would spell it.
fn PageNames.page_number(self, name: Str) -> Int? {
  number = try name.trim_prefix("{@stem}-key-").trim_suffix(".svg").parse_digits(10)
  if @key_page(number) == name { number } else { none }
}
