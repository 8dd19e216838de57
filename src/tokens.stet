// How a loop's file divides into tokens, for both of the passes that read it.
import scan { Scanner }

// A number runs on to the next delimiter, so that `1-0.9` is refused and not read as two.
pub const word_characters =
  ascii_set_where(c => c is 'a'..='z' | 'A'..='Z' | '0'..='9' | '.' | '+' | '-')

// Skips any spaces and comments, and returns the offset of what follows them.
pub fn next_start(edit scanner: Scanner) -> Size {
  _ = scanner.skip_to_token()
  scanner.offset()
}

// Returns the word that starts at the scanner's position, if any, and leaves it to be read.
pub fn peek_word(scanner: Scanner) -> Str { scanner.rest[..scanner.rest.skip(0, word_characters)] }
