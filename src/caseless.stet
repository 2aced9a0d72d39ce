// Compares texts without minding their capitals, in any alphabet.
import unicode

// A text without its capitals, in two ways. `by_letter` keeps each part of the text as a part.
// `spelled_out` also covers letters whose other case is longer, such as ß and SS.
pub type Caseless { by_letter: Text, spelled_out: Text }

pub fn Caseless.new(text: Str) -> Caseless {
  by_letter = unicode.fold_simple(text).replace("İ", "i").replace("ı", "i")

  // Spelling out splits some accents from their letters, so they're joined again.
  spelled_out = unicode.nfc(unicode.fold_full(by_letter).replace("i\u{307}", "i"))
  Caseless { by_letter, spelled_out }
}

pub fn Caseless.contains(self, part: Caseless) -> Bool {
  @by_letter.contains(part.by_letter) or @spelled_out.contains(part.spelled_out)
}
