// Helpers that several modules' tests share.
import ./letters { Letter }

// Reads a list of answers such as "ABBA".
pub fn answers_of(text: Str) -> List<Letter> {
  text.lower_ascii().char_list().map(char => Letter.from_name("{char}") else panic("not a letter"))
}
