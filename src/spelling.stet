// Compares the names that people type.
import unicode

// Two names have the same key if they differ only in case, in the spaces that are typed for a gap,
// or in the width of their letters, which a Japanese keyboard changes.
pub fn key(name: Str) -> Text {
  unicode.words(unicode.name_key(unicode.nfkc(name))).join(" ")
}
