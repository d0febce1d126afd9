import unicode

// Whether the two differ by nothing but spaces at their ends, which nobody can see. Those include
// new lines, and the no-break and zero-width spaces that come with pasted text.
pub fn is_same_inside(text: Str, other: Str) -> Bool { inside(text) == inside(other) }

fn inside(text: Str) -> Str { unicode.trim_where(text, c => "{c}".is_blank()) }
