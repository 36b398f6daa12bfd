// The names that callers choose. They appear in paths, so they have nothing that needs escaping.

pub type Name = Text
  where is_name(it), "must be 1 to 253 letters, digits or ._+-, and begin with a letter or digit"

// A host has only one spelling, so that one machine can't be counted as both Web1 and web1.
pub type HostName = Name where it == it.lower_ascii(), "must be in lower case"

// What a host is saved under, and what its seats and its agent know it by. It never changes, and
// callers never see it.
pub type HostId = Text

fn is_name(text: Str) -> Bool {
  first = text.bytes.first() else return false
  text.size <= 253
    and (first.is_letter() or first.is_digit())
    and text.bytes.all(byte => byte.is_letter() or byte.is_digit() or "._+-".bytes.has(byte))
}

expect is_name("KB5034441") and is_name("web-1.example") and is_name("a".repeat(253))
expect not is_name(each("", "..", "a/b", "a b", "host:a", "é"))
expect not is_name("a".repeat(254))
