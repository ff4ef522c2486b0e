// What a strip is called, and what it's about.

// A form shows the message that follows each `where`.
pub type Title = Text
  where not it.is_blank() and it.char_count() <= 60, "Give it a title of up to 60 characters."

pub type Premise = Text where it.char_count() <= 240, "Keep the premise to 240 characters."

pub data Heading { title: Title, premise: Premise = "" }
