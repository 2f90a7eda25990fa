// What makes a good code. A code names a region, a category, a product, an invoice, a rebate or an
// agreement. Any code has to fit the type `Code`, and one that's loaded must have no `Flaw` either.
// The flaws aren't part of the type, since rows that an earlier version stored must stay readable.
import error
import unicode
import ./refusal

// A stray space would make a second key that looks like the first.
pub type Code = Text
  where 1 <= it.char_count() <= 100 and it == it.trim(),
    "must have 1 to 100 characters, with no space at either end"

// A name is only shown, so it may have any character.
pub type Name = Text where 1 <= it.char_count() <= 500

table Flaw  | sentence: Literal {
  invisible | `the code "{name}" has an invisible character, such as a zero-width space`
  awkward   | `the code "{name}" has a space at one end, a control character, or a part that's . or ..`
}

const path_separators = ascii_set("/\\;")

// An awkward code looks like another, or is one that the server wouldn't take in a DELETE's path.
fn flaw_in(code: Str) -> Flaw? {
  if code.chars.any(char => unicode.is_default_ignorable(char)) { return :invisible }
  if code != unicode.trim(code)
      or code.chars.any(char => char.is_unsafe_to_print())
      or code.split_in(path_separators).any(piece => piece is "." | "..") {
    return :awkward
  }

  none
}

fn Flaw.error(self, code: Str) -> error.Error {
  refusal.naming(error.bad_request(code: "odd_code"), @sentence, code)
}

// For the codes that a file gives its own rows.
pub fn refuse_odd<T>(rows: [T], code_of: fn(T) -> Text) {
  for row in rows {
    code = code_of(row)
    if flaw_in(code) is some(flaw) { fail flaw.error(code) }
  }
}

// For a reference to a code that isn't stored, but may look just like one that is.
pub fn refuse_invisible(code: Str) {
  if flaw_in(code) == :invisible { fail Flaw.invisible.error(code) }
}
