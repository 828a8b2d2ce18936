// The two limits on pasted text, which keep messages that are pasted in each other from taking
// hours. Both are enforced by cutting a pasted text short.
//
// Characters: a pasted text may have as many as the body that it was decoded from. Any more come
// out of a spare amount, which a whole message shares.
//
// Lines: each line that's searched or joined is counted, at every level under one text that was
// sent. Once there are too many, a body's own characters are no longer allowed for. Its text gets
// only what's spare, or left over from the bodies around it, so there's little more to search.
import ./label { Origin }
import ./limits { max_text_size }

// A charset can make several characters of each one that's pasted raw into quoted-printable text,
// and nesting could repeat that. This is how many a message may gain.
const max_gained_chars = 64 << 10

// Each level searches the bodies inside it again. This is twice as many lines as a text can have.
const max_searched_lines = 2 * max_text_size

pub type Budget {
  chars_left: Int = max_gained_chars,  // with those that are allowed for the open bodies
  searched_lines: Int = 0,
}

// `searched_lines` are those that were read one by one to find the body's end.
pub data BodySize { char_count: Int, searched_lines: Int }

// A pasted body whose parts are being read.
pub type OpenBody { chars_left_before: Int }

pub fn Budget.new() -> Budget { Budget {} }

// Takes each text that's to be shown. Cuts it to fit, and returns whether it's whole.
pub fn Budget.admit(edit self, edit text: Text, origin: Origin) -> Bool {
  if origin is :sent {
    @searched_lines = 0
    return true
  }

  count = text.char_count()
  fits = count <= @chars_left
  if not fits { text.truncate(text.first_chars(@chars_left).size) }
  @chars_left -= min(count, @chars_left)
  fits
}

// Joining a flowed text reads all its lines, which only adds up if a level below reads them again.
pub fn Budget.count_joined_lines(edit self, line_count: Int, holds_bodies: Bool) {
  if holds_bodies { @searched_lines += line_count }
}

pub fn Budget.open(edit self, body: BodySize) -> OpenBody {
  opened = OpenBody { chars_left_before: @chars_left }
  @searched_lines += body.searched_lines
  if @searched_lines <= max_searched_lines { @chars_left += body.char_count }
  opened
}

// What one body doesn't use isn't left for another.
pub fn Budget.close(edit self, body: OpenBody) {
  @chars_left = min(@chars_left, body.chars_left_before)
}
