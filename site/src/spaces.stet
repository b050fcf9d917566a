// Helpers for white space, and for other characters that can't be seen.
import unicode

pub fn skip_spaces(text: Str) -> Str { unicode.split_prefix_where(text, it => it.is_space()).1 }

pub fn is_visible(text: Str) -> Bool {
  text.chars.any(it => not it.is_space() and not unicode.is_default_ignorable(it))
}
