// The names that callers give to things. Each is compared byte for byte.

pub type Label = Text where is_name(it, 100), "must be one line of 1 to 100 bytes"
pub type Build = Text where is_name(it, 200), "must be one line of 1 to 200 bytes"
pub type RunnerName = Text where is_name(it, 64), "must be one line of 1 to 64 bytes"
pub type TestName = Text where is_name(it, 500), "must be one line of 1 to 500 bytes"
pub type Note = Text where it.size <= 500, "must have at most 500 bytes"

fn is_name(text: Str, max_bytes: Int) -> Bool {
  1 <= text.size <= max_bytes and text.bytes.all(byte => byte >= ' ')
}
