// The name of a guest or a room. Other players see it, so it mustn't be able to pass for a message
// or move their cursor.
pub type Name = Text where 1 <= it.size <= 16 and it.bytes.all(b => b is 'a'..='z' | '0'..='9')
