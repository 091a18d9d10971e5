// What the command tells its user.
import io
import printf
import ./tree { Step, TermId }

// Progress goes to standard error. It may hold other people's text, such as labels.
pub fn tell(line: Str) { io.print_error(printf.replace_control_chars(line)) }

pub fn step_line(step: Step) -> Text {
  match step {
    :create(term) => "create {term.id} ({term.nl} / {term.en}), {place(term.parent)}"
    :move(id, parent) => "put {id} {place(parent)}"
  }
}

fn place(parent: TermId?) -> Text {
  if parent is some(id) { "under {id}" } else { "at the top" }
}
