// The limits on a message that several modules have to agree on.

// Forwarding a message usually adds two levels: a multipart, and the message/rfc822 part in it.
pub const max_depth = 32

// The outline is held until the message ends, so it needs a limit.
pub const max_parts = 50_000

// How much of one text part is shown, in bytes after its transfer encoding is undone.
pub const max_text_size = 4 << 20
