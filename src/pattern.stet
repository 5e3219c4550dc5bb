// A pattern as it's saved.

// A form shows the message that follows each `where`.
pub type Title = Text
  where not it.is_blank() and it.char_count() <= 80, "Enter a title of up to 80 characters."

pub type Issue = Text where it.char_count() <= 40, "Keep the issue to 40 characters."

pub type Description = Text
  where it.char_count() <= 1_000, "Keep the description to 1,000 characters."

// None of this is knitted from, so changing it cancels no approval.
pub data Details { title: Title, issue: Issue = "", description: Description = "" }

pub data Pattern { details: Details }
