// The names that the backend chooses. Each limit is part of a type, so it's checked once, where a
// request is read.

// The id of a person, a device or a conversation.
pub type Name = Text where is_name(it), "must be 1 to 64 ASCII letters, digits or punctuation marks"

fn is_name(text: Str) -> Bool { 1 <= text.size <= 64 and text.bytes.all(c => c is '!'..='~') }
