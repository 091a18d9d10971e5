// Puts other people's text, such as an id, in quotes for a message.
pub fn quoted(value: Str) -> Text { "\"{value}\"" }
