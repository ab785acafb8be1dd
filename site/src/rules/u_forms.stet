// The "hu" of "huasi" is a way of writing "w", and the "hu" of "huk" isn't. Letters can't always
// tell, so a consonant and u that's set against one consonant is read as a form only before a
// vowel.
import unicode
import ./letters { Letter, is_alphabetic }

// Whether `form` is a consonant and u, and `against` is one consonant. Both are keys.
pub fn is_u_form(form: Str, against: Str, groups: [Text]) -> Bool {
  form.size > 1
    and form.strip_suffix("u") is some(start)
    and is_consonant(start, groups)
    and is_consonant(against, groups)
}

pub fn has_vowel_at(letters: [Letter], at: Int) -> Bool {
  letters.get(at) is some(letter)
    and unicode.nfd(letter.key).bytes.first() is some(it)
    and is_vowel(it)
}

fn is_consonant(key: Str, groups: [Text]) -> Bool {
  is_alphabetic(key)
    and (unicode.grapheme_count(key) == 1 or groups.has(key))
    and not unicode.nfd(key).bytes.any(byte => is_vowel(byte))
}

fn is_vowel(byte: u8) -> Bool { byte is 'a' | 'e' | 'i' | 'o' | 'u' }
