// The list's columns, in order. lists.stet writes them all, and choice_files.stet reads four back.
pub type Column =
  | object
  | title
  | earliest
  | latest
  | materials
  | term
  | reason
  | candidates
  | version
  | choice

// Curators' files have these headings, so renaming a case would make their files invalid.
pub fn Column.heading(self) -> Str { @name }
