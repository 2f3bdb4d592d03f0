// A case document, and the limits on its parts.

pub const max_text_bytes = 1_000_000

// A label that is read aloud as part of one line.
pub type Title = Text where it.size <= 300 and not it.is_blank() and not it.has_controls()

// The text of a whole document, as it's sent.
pub type Transcription = Text where it.size <= max_text_bytes and not it.is_blank()

pub data Document {
  title: Title,
  text: Text,
  version: Int = 1,  // Each correction adds one.
}
