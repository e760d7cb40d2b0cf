// What plans, lists of fixers and replies have in common. All three are read by lines.

// A mistake in any of the program's inputs.
pub data BadLine { number: Int, message: Text }

pub BadLine is Shown {
  fn text(self) -> Text { "line {@number}: {@message}" }
}

// An editor shows what follows a lone CR as a new line, but here it would join the line before.
pub fn check_line_ends(lines: [Str]) {
  index = lines.find_where(line => line.trim().has('\r')) else return
  fail BadLine {
    number: index + 1,
    message: "a line has to end with LF or CR LF, and not with CR alone",
  }
}

pub fn is_blank_or_comment(line: Str) -> Bool {
  line.is_blank() or line.trim_start().starts_with("#")
}

pub table BadName | message: Str {
  comment         | "a name can't begin with #"
  mark            | "a name can't begin with a byte-order mark"
}

// A name comes first on its line, where a # begins a comment. A byte-order mark is dropped from the
// first line, so the name wouldn't read back. Joining two files can put one on a later line, where
// it would hide a # or a repeated name.
pub fn check_name(name: Str) {
  if name.starts_with("#") { fail BadName.comment }
  if name.starts_with("\u{feff}") { fail BadName.mark }
}
