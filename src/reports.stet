// What the command tells its user.
import ./tree { Step, TermId }

pub fn step_line(step: Step) -> Text {
  match step {
    :create(term) => "create {term.id} ({term.nl} / {term.en}), {place(term.parent)}"
    :move(id, parent) => "put {id} {place(parent)}"
    :retire(id) => "retire {id}"
  }
}

fn place(parent: TermId?) -> Text {
  if parent is some(id) { "under {id}" } else { "at the top" }
}
