// Saves a quiz's pages in a folder. The claims on `run`, in main.stet, hold this to its order.
import file_details
import io
import ./editions { Edition }
import ./key_pages
import ./page_names { PageNames }
import ./puzzles { Puzzle }
import ./sheet_page

// The names of the files that were saved, and of those that were removed.
pub data Changes { saved: List<Text>, removed: List<Text> }

data Page { name: Text, svg: Text }

pub fn save(folder: Path, puzzle: Puzzle, edition: Edition) -> Changes {
  names = PageNames(edition)
  (sheet, key) = draw_pages(puzzle, edition.caption(), names)
  saved = write_pages(folder, [sheet] + key)
  removed = remove_leftovers(folder, names, last_page: key.size)
  Changes { saved, removed }
}

// Returns the sheet, and the key's pages.
fn draw_pages(puzzle: Puzzle, caption: Str, names: PageNames) -> (Page, List<Page>) {
  sheet = Page { name: names.sheet(), svg: sheet_page.draw(puzzle, caption) }
  var key = List<Page>()
  for svg in take key_pages.draw(puzzle, caption) {
    key.push(Page { name: names.key_page(key.size + 1), svg })
  }

  (sheet, key)
}

// Returns the pages' names.
fn write_pages(folder: Path, pages: [Page]) -> List<Text> {
  io.make_folders(folder)
  for page in pages { io.save("{folder}/{page.name}", page.svg) }
  pages.map(page => page.name)
}

// An earlier version may have saved this key on more pages. Returns the names of those it removes.
fn remove_leftovers(folder: Path, names: PageNames, last_page: Int) -> List<Text> {
  var removed = List<Text>()
  for name in names.key_pages_after(last_page, io.list_names(folder)) {
    path: Path = "{folder}/{name}"
    found = file_details.metadata(path, follow: false) else continue
    if found.kind == :folder { continue }
    io.remove(path)
    removed.push(name)
  }

  removed
}

pub fn Changes.report(self) -> Text {
  lines = @saved.map(name => "Saved {name}\n") + @removed.map(name => "Removed {name}\n")
  lines.join("")
}
