// What a host calls their party.
import unicode

pub const max_title_length = 30

// A character is what reads as one, such as a flag or a letter with its accents.
pub type Title = Text where unicode.grapheme_count(it) <= max_title_length

// As much of what was typed as will fit.
pub fn title_from(typed: Str) -> Title { unicode.first_graphemes(typed, max_title_length) }

pub fn title_or(title: Str, usual: Str) -> Text {
  if unicode.trim(title).is_empty() { usual } else { title }
}

test "a title has room for thirty characters of any kind" {
  character = each("W", "ë", "e\u{308}", "🎂", "🇳🇿", "👩\u{200d}👩\u{200d}👧")
  expect title_from(character.repeat(30)) == character.repeat(30)
  expect title_from(character.repeat(31)) == character.repeat(30)
  expect Title.of(character.repeat(31)) is none
}

test "whatever is typed gives a title" (typed: Text) { expect typed.starts_with(title_from(typed)) }

expect title_or(" \u{3000}\u{a0}", "usual") == "usual"
expect title_or("  a  b ", "usual") == "  a  b "
