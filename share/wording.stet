// What a seller writes. These are saved, and a form shows the message that follows each `where`.
import ./categories { Category }

pub type Title = Text
  where not it.is_blank() and it.char_count() <= 80, "Enter a name of up to 80 characters."

pub type Description = Text where it.char_count() <= 1_000, "Keep this to 1,000 characters."

pub data ItemDetails { title: Title, description: Description, category: Category = :furniture }
