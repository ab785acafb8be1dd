// Says where a word's letters are read as a form of a pattern or a rule, and when changing some
// would break one. Every form is a key, and is set `against` the other form of its pattern or rule.
//
// Offers and rules both go by this file, but they don't ask it the same questions:
// - A rule replaces only letters that are read as its other form. An offer needn't, if the word's
//   partner has the new form there, as in "wawqi" and "huahuqi".
// - A rule breaks into no other rule's own form, whatever that rule's neighbors are.
// - An offer is held back like that only in a word that's read alone, and only by a consonant and
//   u. That may be either form of any pattern, since no choice is known when offers are made, and
//   it doesn't hold back an offer that replaces a consonant and u itself. For other forms, see
//   `Offer.is_inside`.
import unicode
import ./letters { Letter, is_alphabetic }
import ./sites { find_runs }
import ./spans { Span }

// Whether a run that spells the form is read as that form. The "hu" of "huasi" is a way of writing
// "w", and the "hu" of "huk" isn't. Letters can't always tell, so a consonant and u that's set
// against one consonant is read as a form only before a vowel.
pub fn is_read_as(run: Span, letters: [Letter], form: Str, against: Str, groups: [Text]) -> Bool {
  not is_u_form(form, against, groups) or has_vowel_at(letters, run.to)
}

// Whether changing these letters would take just a part of what's read as the form, or any of a
// consonant and u that's read so.
pub fn breaks_into(
  change: Span,
  letters: [Letter],
  form: Str,
  against: Str,
  groups: [Text],
) -> Bool {
  // A form of one character has no parts.
  if form.size <= 1 { return false }
  find_runs(letters, form).any(run => {
    run.overlaps(change)
      and is_read_as(run, letters, form, against, groups)
      and (not change.contains(run) or is_u_form(form, against, groups))
  })
}

// Whether `form` is a consonant and u, and `against` is one consonant.
pub fn is_u_form(form: Str, against: Str, groups: [Text]) -> Bool {
  form.size > 1
    and form.strip_suffix("u") is some(start)
    and is_consonant(start, groups)
    and is_consonant(against, groups)
}

pub fn has_vowel_at(letters: [Letter], at: Int) -> Bool {
  letters.get(at) is some(letter)
    and unicode.nfd(letter.key).bytes.first() is some(it)
    and is_vowel(it)
}

fn is_consonant(key: Str, groups: [Text]) -> Bool {
  is_alphabetic(key)
    and (unicode.grapheme_count(key) == 1 or groups.has(key))
    and not unicode.nfd(key).bytes.any(byte => is_vowel(byte))
}

fn is_vowel(byte: u8) -> Bool { byte is 'a' | 'e' | 'i' | 'o' | 'u' }
