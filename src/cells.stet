// Puts ids in the list's cells, and reads cells back. An id has to read back exactly, or a
// curator's choice could be lost, or go to another object.
import csv
import unicode

// Stands for a character that's unsafe to print. In an id, that character's code comes next.
const stand_in = '\u{fffd}'
const code_digits = 6

// Returns the cell to give a `csv.Writer.for_people`, which may add marks of its own.
pub fn of_id(id: Str) -> Text {
  var cell = ""
  for char in id.chars {
    if char.is_unsafe_to_print() or char == stand_in {
      cell.add("{stand_in}{Int(char).hex(code_digits)}")
    } else {
      cell.push_char(char)
    }
  }

  if has_other_apostrophe(cell) { "'{cell}" } else { cell }
}

// Reads a heading, a version or a choice, which `of_id` didn't write. It drops one leading ', and
// leaves the rest as it was typed, since a ' or a U+FFFD further on may be part of a chosen id.
pub fn text_in(cell: Str) -> Str { cell.trim_prefix("'") }

pub fn is_blank(text: Str) -> Bool { unicode.trim(text).is_empty() }

// Reads an object or a term, which the list itself wrote. Like `text_in`, it drops one leading '.
// But it also undoes the marks and codes that the list put inside the id, so that it matches
// exactly.
pub fn id_in(cell: Str) -> Text {
  unmarked = csv.unescape_formula(cell)
  text = if has_other_apostrophe(cell) { unmarked.trim_prefix("'") } else { unmarked[..] }
  parts = text.split_text("{stand_in}")
  var id = Text(parts[0])
  for part in parts[1..] {
    if coded_char(part) is some(char) {
      id.add("{char}{part[code_digits..]}")
    } else {
      id.add("{stand_in}{part}")
    }
  }

  id
}

// Whether the text starts with a ' that the CSV library doesn't take for its mark. It doubles and
// drops the one in '007, but leaves the one in 's-Gravenhage alone.
fn has_other_apostrophe(text: Str) -> Bool {
  text.starts_with("'") and csv.unescape_formula(text).skip(0, "'") == text.skip(0, "'")
}

fn coded_char(text: Str) -> Char? {
  digits = try text.slice(0, code_digits)
  Char.of(try u32.of(try digits.parse_digits(16)))
}
