// The names of restaurants, ingredients, options and dishes.

pub const max_name_size = 64

// A name has one spelling, so an exclusion can't miss an ingredient over a capital or an accent.
pub type Name = Text where is_name(it), "must be 1 to 64 of a-z, 0-9 and -"

fn is_name(text: Str) -> Bool {
  1 <= text.size <= max_name_size and text.bytes.all(c => c is 'a'..='z' | '0'..='9' | '-')
}

expect is_name("soy-sauce-2") and is_name("a".repeat(64))
expect not is_name(each("", "Peanut", "soy sauce", "crème", "a".repeat(65)))
