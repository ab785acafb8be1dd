// Helps the teachers find words to exempt. Nothing here exempts one.
import ./choices { covers }
import ./comparison { Passage }
import ./letters { is_capitalized }
import ./sides { Both, Side }
import ./tokens { Token, split_tokens }

// Returns the words that have a capital in the middle of a sentence, in the order of the story.
pub fn likely_names(passages: [Passage]) -> List<Token> {
  var names = Map<Text, Token>(), is_mid_sentence = Both { a: false, b: false }
  for passage in passages {
    for side in Side.all {
      for token in passage.tokens.get(side) {
        if token.is_word and is_mid_sentence.get(side) and is_capitalized(token.text) {
          names[token.key] = token
        }

        is_mid_sentence.get(side) =
          token.is_word or (is_mid_sentence.get(side) and continues_sentence(token.text))
      }
    }
  }

  names.values()
}

fn continues_sentence(gap: Str) -> Bool { gap.bytes.all(byte => byte is ' ' | ',' | ';') }

// Returns each of a passage's words once, from both versions.
pub fn spellings_in(passage: Passage) -> List<Token> {
  words = (passage.tokens.a + passage.tokens.b).filter(token => token.is_word)
  Map.of(words, word => (word.key, word)).values()
}

pub fn is_in_story(entry: Str, passages: [Passage]) -> Bool {
  passages.any(
    passage => Side.all.any(side => passage.tokens.get(side).any(token => covers(entry, token.key)))
  )
}

// Exemptions go word by word, so "Rosa Quispe-" is the entries "Rosa" and "Quispe-".
pub fn read_entries(typed: Str, groups: [Text]) -> List<Text> {
  tokens = split_tokens(typed, groups)
  var entries = List<Text>()
  for at, token in tokens {
    if not token.is_word { continue }
    gap = tokens.get(at + 1)?.text else ""

    // The hyphen of "Machu-Picchu" joins two words, and ends neither.
    has_hyphen = if at + 2 < tokens.size {
      gap.starts_with("-") and gap != "-"
    } else {
      gap.has('-')
    }

    entries.push(if has_hyphen { "{token.text}-" } else { token.text })
  }

  entries
}
