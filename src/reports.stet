// Prints lines, and words `apply`'s progress and its closing report. `plan` shows the same steps.
import io
import printf
import ./sweeps { Standing }
import ./tree { Step, TermId }

// Progress goes to standard error. It may hold other people's text, such as labels.
pub fn tell(line: Str) { io.print_error(printf.replace_control_chars(line)) }

pub fn print(line: Str) { Console.print(printf.replace_control_chars(line)) }

pub fn step_line(step: Step) -> Text {
  match step {
    :create(term) => "create {term.with_labels()}, {place(term.parent)}"
    :move(id, parent) => "put {id} {place(parent)}"
  }
}

fn place(parent: TermId?) -> Text {
  if parent is some(id) { "under {id}" } else { "at the top" }
}

pub fn standing_line(standing: Standing) -> Text {
  status: Text = match standing.state {
    :retired => "retired"
    :has_children(_, children) => "kept until its narrower terms are gone: {children.join(", ")}"
    :needs_choices(_) => "kept until a curator chooses for {objects(standing.listed.size)}"
    :unsettled(usage) if usage.count == 0 => "unfinished, so run this again"
    :unsettled(usage) => "unfinished, and still on {objects(usage.count)}, so run this again"
  }

  "{standing.term}: {status}"
}

fn objects(count: Int) -> Text { count.with_noun("object", "objects") }
