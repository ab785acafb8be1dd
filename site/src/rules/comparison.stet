// Compares two versions of a story. The result depends on no choice, so it holds still while the
// teachers make them.
import ./columns { Column, differs, key_row }
import ./letters { is_spelling }
import ./offers { Offer, find_occurrences, is_exchanged, is_explained, offers_alone, offers_in }
import ./pairs { Pair, lines_up, pair_again, pair_up }
import ./patterns { AlignedWord, Pattern, are_distinct, find_patterns, pattern_forms }
import ./sides { Both, Forms, Side }
import ./tokens { Token, apostrophe_in, split_tokens }

// `same` covers punctuation and capitals too. A `spelling` differs only by patterns.
pub type Kind = same | spelling | word_difference

pub data Passage {
  tokens: Both<List<Token>>,
  forms: Forms,
  kind: Kind,
  // These are empty unless the passage is one word in its two spellings.
  columns: List<Column>,
  offers: Both<List<Offer>>,
}

// A word difference is decided once, for all the passages that have it.
pub data WordDifference { key forms: Forms, passages: List<Int> }

pub type Comparison {
  pub readonly passages: List<Passage>,
  pub readonly words: List<AlignedWord>,
  pub readonly patterns: List<Pattern>,
  pub readonly differences: List<WordDifference>,
  // For each key that the story pairs with another spelling, the key that stands for them all.
  pub readonly same_words: Map<Text, Text>,
  // The shape of apostrophe to give a new letter, for a text that starts from each version.
  pub readonly apostrophes: Both<Text>,
  pub readonly groups: List<Text>,
}
  claim links_all(@same_words, @passages)
  claim lists_all(@differences, @passages)

// Whether these are the passages' word differences, each beginning with a passage that has it.
spec fn lists_all(differences: [WordDifference], passages: [Passage]) -> Bool {
  (every it in passages {
    it.kind != :word_difference or any difference in differences { difference.forms == it.forms }
  })
    and every difference in differences {
      difference.passages.first() is some(at) and has_difference(passages, at, difference.forms)
    }
}

spec fn has_difference(passages: [Passage], at: Int, forms: Forms) -> Bool {
  passages.get(at) is some(it) and it.kind == :word_difference and it.forms == forms
}

// Whether all the spellings that these passages pair are known to be of one word.
spec fn links_all(words: Map<Text, Text>, passages: [Passage]) -> Bool {
  every it in passages {
    if it.kind == :spelling {
      words.has(it.forms.a) and words.get(it.forms.a) == words.get(it.forms.b)
    }
  }
}

// Whether two spellings count as one word only where any linking of these pairs would join them.
spec fn links_only(words: Map<Text, Text>, passages: [Passage]) -> Bool {
  every any_links: Map<Text, Text> {
    if links_all(any_links, passages) {
      every key, word in words {
        any_links.has(key) and any_links.get(key) == any_links.get(word)
      }
    }
  }
}

spec fn Passage.is_of_its_kind(self, patterns: [Pattern]) -> Bool {
  opaque

  (a, b) = (key_row(@columns, :a), key_row(@columns, :b))
  only_patterns_differ = @columns.size > 0
    and every at in 0..@columns.size { a[at] == b[at] or is_exchanged(@columns, at, patterns) }
  match @kind {
    :same => @forms.a == @forms.b
    :spelling => @forms.a != @forms.b and only_patterns_differ
    :word_difference => @forms.a != @forms.b and not only_patterns_differ
  }
}

spec fn Passage.has_sound_offers(self) -> Bool {
  opaque

  every side: Side {
    every it in @offers.get(side) {
      @tokens.get(side).get(it.token) is some(word)
        and it.fits(word.letters)
        and it.is_truthful(@columns, side)
    }
  }
}

pub spec fn Comparison.pasted(self, side: Side) -> [u8] {
  @passages.flat_map(passage => passage.tokens.get(side)).flat_map(token => token.text.bytes)
}

pub fn compare(texts: Both<Text>, groups: [Text]) -> Comparison {
  // Each side of the passages is the text that was pasted, to the byte.
  claim every side: Side { result.pasted(side) == texts.get(side) }

  // Its words and letters are read by the groups that were declared.
  claim result.groups == groups
  claim every side: Side {
    result.passages.flat_map(it => it.tokens.get(side)) == split_tokens(texts.get(side), groups)
  }

  // Two paired words differ only in spelling just if the patterns account for all that differs.
  claim every it in result.passages { it.is_of_its_kind(result.patterns) }
  claim links_only(result.same_words, result.passages)

  // A pattern is offered only for letters that spell its other form. The offers that need no press
  // of their own are made only where the other version has the chosen form.
  claim every it in result.passages { it.has_sound_offers() }

  // Each pair of spellings that's lined up anywhere is weighed for and against every pattern.
  claim every it in result.passages { lines_up(it.columns, it.tokens) }
  claim every it in result.passages {
    it.columns.is_empty() or any word in result.words { word.forms == it.forms }
  }

  claim every word in result.words {
    result.passages.get(word.passage) is some(it)
      and it.forms == word.forms
      and it.columns == word.columns
      and not it.columns.is_empty()
  }

  claim are_distinct(result.patterns)
  claim every pattern in result.patterns { pattern.lists_every_site(result.words) }
  claim every pattern in result.patterns {
    pattern.accounts_for_every_letter(result.words, result.patterns.map(it => it.forms))
  }

  tokens = texts.map(text => split_tokens(text, groups))
  pairs = pair_by_patterns(tokens)
  words = aligned_words(pairs)
  patterns = find_patterns(words)
  passages = pairs.map(pair => {
    if pair.columns.is_empty() {
      unaligned_passage(pair, patterns, groups)
    } else {
      aligned_passage(pair, patterns, groups)
    }
  })

  // On either side, each passage has just its pair's tokens.
  proof {
    flat_map_same(passages, it => it.tokens.get(:a), pairs, it => it.tokens.a)
    flat_map_same(passages, it => it.tokens.get(:b), pairs, it => it.tokens.b)
  }

  differences = word_differences(passages)
  same_words = link_spellings(passages)
  used = tokens.map(it => apostrophe_in(it))
  apostrophes = Both<Text> { a: used.a else used.b else "'", b: used.b else used.a else "'" }
  Comparison { passages, words, patterns, differences, same_words, apostrophes, groups }
}

// Two places have the same word if this is the same for the keys that they were pasted with.
pub fn Comparison.word_of(self, key: Text) -> Text {
  claim result == if @same_words.has(key) { @same_words[key] } else { key }

  @same_words.get(key) else key
}

pub fn Comparison.pattern_forms(self) -> List<Forms> { @patterns.map(it => it.forms) }

pub fn Passage.has_words(self) -> Bool { not (@forms.a.is_empty() and @forms.b.is_empty()) }

pub fn Comparison.count(self, kind: Kind) -> Int {
  @passages.count(passage => passage.kind == kind and passage.has_words())
}

// Patterns come from the paired words, and then show words that letters alone don't pair. That can
// change the evidence, so it's repeated until the same patterns come up again.
fn pair_by_patterns(tokens: Both<List<Token>>) -> List<Pair> {
  claim result.flat_map(pair => pair.tokens.a) == tokens.a
  claim result.flat_map(pair => pair.tokens.b) == tokens.b
  claim every pair in result { lines_up(pair.columns, pair.tokens) }

  var pairs = pair_up(tokens), tried = List<Set<Forms>>()
  loop {
    known = pattern_forms(aligned_words(pairs))
    if known.is_empty() or tried.has(Set.of(known)) { return pairs }
    tried.push(Set.of(known))
    pairs = pair_again(pairs, known)
  }
}

fn keys_of(pair: Pair) -> Forms {
  claim every side: Side {
    if pair.tokens.get(side) is [word] and word.is_word { result.get(side) == word.key }
  }

  pair.tokens.map(tokens => tokens.filter(it => it.is_word).map(word => word.key).join(" "))
}

fn aligned_words(pairs: [Pair]) -> List<AlignedWord> {
  claim every pair in pairs {
    pair.columns.is_empty() or any word in result { word.forms == keys_of(pair) }
  }

  claim every word in result { is_from(word, pairs) }

  var words = Map<Forms, AlignedWord>()
  for passage, pair in pairs {
    invariant every it in pairs[..passage] { it.columns.is_empty() or words.has(keys_of(it)) }
    invariant every key, word in words { word.forms == key and is_from(word, pairs) }

    if pair.columns.is_empty() { continue }
    forms = keys_of(pair)
    if not words.has(forms) {
      words[forms] = AlignedWord { forms, columns: pair.columns, passage }
    }
  }

  prove every _, word in words { words.values().has(word) }
  words.values()
}

spec fn is_from(word: AlignedWord, pairs: [Pair]) -> Bool {
  pairs.get(word.passage) is some(pair)
    and keys_of(pair) == word.forms
    and pair.columns == word.columns
    and not pair.columns.is_empty()
}

fn aligned_passage(pair: Pair, patterns: [Pattern], groups: [Text]) -> Passage {
  claim result.tokens == pair.tokens and result.forms == keys_of(pair)
  claim result.columns == pair.columns
  claim if not pair.columns.is_empty() { result.is_of_its_kind(patterns) }
  claim if not pair.columns.is_empty() and lines_up(pair.columns, pair.tokens) {
    result.has_sound_offers()
  }

  (forms, columns) = (keys_of(pair), pair.columns)
  occurrences = find_occurrences(columns, patterns)
  is_spelling = every at, column in columns { not differs(column) or is_explained(occurrences, at) }
  kind: Kind = if forms.a == forms.b {
    :same
  } else if is_spelling {
    :spelling
  } else {
    :word_difference
  }

  offers = Both {
    a: offers_in(columns, occurrences, :a, groups),
    b: offers_in(columns, occurrences, :b, groups),
  }

  Passage { tokens: pair.tokens, forms, kind, columns, offers }
}

fn unaligned_passage(pair: Pair, patterns: [Pattern], groups: [Text]) -> Passage {
  claim result.tokens == pair.tokens and result.forms == keys_of(pair)
  claim result.columns.is_empty()
  claim result.is_of_its_kind(patterns)
  claim result.has_sound_offers()

  forms = keys_of(pair)
  kind: Kind = if forms.a == forms.b { :same } else { :word_difference }
  offers = Both {
    a: offers_alone(pair.tokens.a, patterns, :a, groups),
    b: offers_alone(pair.tokens.b, patterns, :b, groups),
  }

  Passage { tokens: pair.tokens, forms, kind, columns: [], offers }
}

fn word_differences(passages: [Passage]) -> List<WordDifference> {
  claim lists_all(result, passages)

  var found = Map<Forms, List<Int>>()
  for at, passage in passages {
    invariant every it in passages[..at] { it.kind != :word_difference or found.has(it.forms) }
    invariant every forms, places in found {
      places.size > 0 and has_difference(passages, places[0], forms)
    }

    if passage.kind == :word_difference { found.get_or_insert(passage.forms, []).push(at) }
  }

  found.map((forms, places) => WordDifference { forms, passages: places })
}

fn link_spellings(passages: [Passage]) -> Map<Text, Text> {
  claim links_all(result, passages)
  claim links_only(result, passages)

  var words = Map<Text, Text>()
  for done, passage in passages {
    invariant links_all(words, passages[..done])
    invariant links_only(words, passages)

    if passage.kind != :spelling { continue }
    (a, b) = (passage.forms.a, passage.forms.b)
    word = Text(words.get(a) else words.get(b) else a)
    other = Text(words.get(b) else word)
    if other != word {
      words = Map.of(words.into_list(), ((key, it)) => (key, if it == other { word } else { it }))
    }

    words[a] = word
    words[b] = word
  }

  words
}
