// What a crew may say on the mike.

pub const max_words_size = 200

// Everyone sees these, so they can't hold anything that would start a line or disturb a terminal.
pub type Words = Text
  where 1 <= it.size <= max_words_size and it.bytes.all(byte => byte is ' '..='~')
