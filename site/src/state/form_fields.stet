// A field of the song's form. The tempo's and the chords' are both kept in this shape.

pub type Reading<T> = accepted(T) | refused(advice: Text)

// `reading` is what was made of the `text` that's in the field, and `in_use` is the last value that
// was accepted. If the saved one couldn't be read, its text is `refused_save`, and an example is in
// use until the field is accepted.
pub type Field<T> {
  pub readonly text: Text,
  pub readonly reading: Reading<T>,
  pub readonly in_use: T,
  pub readonly refused_save: Text?,
}

// Opens a field as it was left. What's saved may have been written by hand, or by a page that read
// it differently, and then the example is used in its place.
pub fn restore<T: Copy + Owned>(
  typed: Str,
  saved: Str,
  example: Str,
  read_text: fn(Str) -> Reading<T>,
) -> Field<T> {
  reading = read_text(typed)
  if read_text(saved) is :accepted(in_use) {
    return Field { text: typed, reading, in_use, refused_save: none }
  }

  :accepted(in_use) = read_text(example) else panic("an example can be read")
  Field { text: typed, reading, in_use, refused_save: saved }
}

pub fn Field.enter<T: Copy + Owned>(edit self, text: Str, reading: Reading<T>) {
  @text = text
  @reading = reading
  if reading is :accepted(value) {
    @in_use = value
    @refused_save = none
  }
}

// This is none if the field's text is accepted.
pub fn Field.advice(self) -> Text? {
  if @reading is :refused(advice) { advice } else { none }
}
