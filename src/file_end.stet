// Watches the end of what's been read from an mbox. The reader drops the blank line that closes a
// message, and doesn't say whether there was one.

pub type FileEnd { size: Int = 0, last_bytes: List<u8> = [] }

pub fn FileEnd.new() -> FileEnd { FileEnd {} }

// Moves past the file's next chunk, and returns it.
pub fn FileEnd.pass(edit self, take chunk: List<u8>) -> List<u8> {
  @size += chunk.size
  @last_bytes = concat([@last_bytes, chunk.last_items(3)]).last_items(3)
  chunk
}

// Whether a message that ends at this offset ends the file, with no blank line to close it.
pub fn FileEnd.is_open_at(self, offset: Int) -> Bool {
  offset == @size and not (@last_bytes.ends_with("\n\n") or @last_bytes.ends_with("\n\r\n"))
}
