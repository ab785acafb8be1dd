// Cuts two versions of a story into pairs of stretches that correspond.
import ./alignment { cut_both }
import ./columns { Column, differs }
import ./letter_alignment { align_letters }
import ./letters { Letter, is_capitalized }
import ./matching { match_words }
import ./pattern_alignment { align_by_patterns, differ_only_by, is_accounted_for }
import ./sides { Both, Forms, Side }
import ./sounds { distance, sounds_of }
import ./tokens { Token, has_spelling, longest_word, split_tokens }

// A pair is a word in its two spellings, or a number, or the punctuation between words, or a
// stretch where the versions have different words. Only the first kind has columns.
pub data Pair { tokens: Both<List<Token>>, columns: List<Column> }

// What a run of differing columns may cost. "qhuwi" for "ccohue" is under it, and "irqi" for "wawa"
// is over it, however many suffixes the two share.
const costliest_run = 40

// `known` has the forms of the story's patterns, once there are any.
pub fn pair_up(tokens: Both<List<Token>>, known: [Forms] = []) -> List<Pair> {
  claim result.flat_map(pair => pair.tokens.a) == tokens.a
  claim result.flat_map(pair => pair.tokens.b) == tokens.b
  claim every pair in result { lines_up(pair.columns, pair.tokens) }

  matches = sure_matches(tokens, known)
  starts = Set.of(matches)
  parts = cut_both(tokens.a, tokens.b, cuts_around(tokens, matches))
  var pairs = List<Pair>(), at = Both<Int> { a: 0, b: 0 }
  for done, part in parts {
    invariant pairs.flat_map(pair => pair.tokens.a) == parts[..done].flat_map(it => it.a)
    invariant pairs.flat_map(pair => pair.tokens.b) == parts[..done].flat_map(it => it.b)

    // A long stretch is searched in parts, which can leave a word and its partner unmatched.
    is_one_word = part.a is [a]
      and part.b is [b]
      and has_spelling(a)
      and has_spelling(b)
      and (starts.has(at) or is_same_by(a, b, known))
    columns = if is_one_word {
      align_by_patterns(part.a[0].letters, part.b[0].letters, known)
    } else {
      []
    }

    at = Both { a: at.a + part.a.size, b: at.b + part.b.size }
    pairs.push(Pair { tokens: part, columns })
  }

  pairs
}

// Pairs the words afresh wherever the `known` patterns don't account for them as they're paired.
pub fn pair_again(pairs: [Pair], known: [Forms]) -> List<Pair> {
  proved require every pair in pairs { lines_up(pair.columns, pair.tokens) }
  claim result.flat_map(pair => pair.tokens.a) == pairs.flat_map(pair => pair.tokens.a)
  claim result.flat_map(pair => pair.tokens.b) == pairs.flat_map(pair => pair.tokens.b)
  claim every pair in result { lines_up(pair.columns, pair.tokens) }

  in_doubt = pairs.map(pair => {
    if pair.columns.is_empty() {
      has_words(pair.tokens.a) or has_words(pair.tokens.b)
    } else {
      not differ_only_by(pair.columns, known)
    }
  })

  var paired = List<Pair>(), stretch = Both<List<Token>> { a: [], b: [] }
  for at, pair in pairs {
    invariant paired.flat_map(it => it.tokens.a) + stretch.a
      == pairs[..at].flat_map(it => it.tokens.a)
    invariant paired.flat_map(it => it.tokens.b) + stretch.b
      == pairs[..at].flat_map(it => it.tokens.b)

    // The word on each side goes along, since it may have taken a short word's partner.
    if in_doubt[max(at - 3, 0)..min(at + 4, pairs.size)].has(true) {
      stretch.a += pair.tokens.a
      stretch.b += pair.tokens.b
    } else {
      if not stretch.a.is_empty() or not stretch.b.is_empty() {
        paired += pair_up(stretch, known: known)
      }

      stretch = Both { a: [], b: [] }
      paired.push(pair)
    }
  }

  paired + pair_up(stretch, known: known)
}

fn has_words(tokens: [Token]) -> Bool { tokens.any(it => it.is_word) }

// Whether a word difference has words that one version lacks. Those that take a sentence's capital
// come with the next word, as in "Mana hamun" for "Hamun", and keys have no capital to join them.
pub fn has_extra_words(forms: Forms, groups: [Text], known: [Forms]) -> Bool {
  forms.a.is_empty()
    or forms.b.is_empty()
    or pair_up(forms.map(it => split_tokens(it, groups)), known: known)
      .any(pair => has_words(pair.tokens.a) != has_words(pair.tokens.b))
}

// If there are columns, they have all the letters of the word that each side begins with.
pub spec fn lines_up(columns: [Column], tokens: Both<List<Token>>) -> Bool {
  if columns.size == 0 { return true }
  tokens.a.size > 0
    and tokens.b.size > 0
    and columns.flat_map(it => it.a) == tokens.a[0].letters
    and columns.flat_map(it => it.b) == tokens.b[0].letters
}

fn cuts_around(tokens: Both<List<Token>>, matches: [Both<Int>]) -> List<Both<Int>> {
  var cuts = List<Both<Int>>(), from = Both<Int> { a: 0, b: 0 }
  for at in matches {
    cuts += cuts_between(tokens, from, at)
    from = Both { a: at.a + 1, b: at.b + 1 }
    cuts.extend([at, from])
  }

  cuts + cuts_between(tokens, from, Both { a: tokens.a.size, b: tokens.b.size })
}

// If both versions have words between two matches, the punctuation at each end is cut off, so that
// choosing the words leaves it alone. Words that only one version has come and go with theirs.
fn cuts_between(tokens: Both<List<Token>>, from: Both<Int>, to: Both<Int>) -> List<Both<Int>> {
  (a_from, a_to) = word_bounds(tokens.a[from.a..to.a]) else return []
  (b_from, b_to) = word_bounds(tokens.b[from.b..to.b]) else return []
  [Both { a: from.a + a_from, b: from.b + b_from }, Both { a: from.a + a_to, b: from.b + b_to }]
}

fn word_bounds(tokens: [Token]) -> (Int, Int)? {
  (try tokens.find_where(it => it.is_word), (try tokens.find_last_where(it => it.is_word)) + 1)
}

// Leaves out the matches that are better discussed as different words.
fn sure_matches(tokens: Both<List<Token>>, known: [Forms]) -> List<Both<Int>> {
  matches = match_words(tokens, known)
  matched = Both { a: Set.of(matches.map(at => at.a)), b: Set.of(matches.map(at => at.b)) }
  matches.filter(at => {
    not has_another_root(tokens.a[at.a], tokens.b[at.b], known) and not Side.all.any(side => {
      partner = tokens.get(side.other())[at.get(side.other())]
      goes_with_neighbor(tokens.get(side), at.get(side), partner, matched.get(side))
    })
  })
}

fn is_same_by(a: Token, b: Token, known: [Forms]) -> Bool {
  a.key == b.key or is_accounted_for(sounds_of(a.letters), sounds_of(b.letters), known)
}

fn has_another_root(a: Token, b: Token, known: [Forms]) -> Bool {
  if a.key == b.key or letters_apart(a.letters, b.letters) <= costliest_run { return false }
  if is_same_by(a, b, known) { return false }
  var run = 0
  for column in align_letters(a.letters, b.letters) {
    run = if differs(column) { run + letters_apart(column.a, column.b) } else { 0 }
    if run > costliest_run { return true }
  }

  false
}

// Whether a word has to be chosen together with an unmatched word beside it. That's so if the other
// version joins the two, as "wasimanta" does "wasi manta", or if the capital moves between them.
fn goes_with_neighbor(tokens: [Token], at: Int, partner: Token, matched: Set<Int>) -> Bool {
  word = tokens[at]

  // Words and gaps alternate, so a word's neighbors are two tokens away.
  [at - 2, at + 2].any(beside => {
    neighbor = tokens.get(beside) else return false
    if matched.has(beside) or neighbor.letters.size > longest_word { return false }
    if beside < at and is_capitalized(word.text) != is_capitalized(partner.text) { return true }
    joined = sounds_of(tokens[min(at, beside)].letters) + sounds_of(tokens[max(at, beside)].letters)
    distance(joined, sounds_of(partner.letters)) < letters_apart(word.letters, partner.letters)
  })
}

fn letters_apart(a: [Letter], b: [Letter]) -> Int { distance(sounds_of(a), sounds_of(b)) }
