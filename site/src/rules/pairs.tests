import ./letters { usual_groups }
import ./tokens { split_tokens, text_of }

// Lists the pairs that have words, with "=" for a matched word and "|" for different words.
fn paired(a: Str, b: Str) -> List<Text> {
  pair_up(Both { a: split_tokens(a, usual_groups), b: split_tokens(b, usual_groups) })
    .filter(pair => (pair.tokens.a + pair.tokens.b).any(token => token.is_word))
    .map(pair => {
      sign = if pair.columns.is_empty() { "|" } else { "=" }
      "{text_of(pair.tokens.a)}{sign}{text_of(pair.tokens.b)}"
    })
}

test "words are paired across spellings, whatever the punctuation" {
  expect paired("Huk wawa, urqupi.", "—Juc huahua\norccopi")
    == ["Huk=Juc", "wawa=huahua", "urqupi=orccopi"]
}

test "different words are paired without their punctuation" {
  expect paired("huk irqi, nin", "huq wawa nin") == ["huk=huq", "irqi|wawa", "nin=nin"]
}

test "shared suffixes don't make two roots the same word" {
  expect paired("irqikunamantapas", "wawakunamantapas") == ["irqikunamantapas|wawakunamantapas"]
}

test "words that only one version has stay together, with their punctuation" {
  expect paired("Rin. Puñun.", "Rin. Ancha sumaq. Puñun.")
    == ["Rin=Rin", ". |. Ancha sumaq. ", "Puñun=Puñun"]
  expect paired("", "huk") == ["|huk"]
  expect paired("", "").is_empty()
}

test "a word that one version writes as two is one difference" {
  expect paired("llaqta manta rin", "llaqtamanta rin") == ["llaqta manta|llaqtamanta", "rin=rin"]
  expect paired("llaqtapi rin", "llaqta pi rin") == ["llaqtapi|llaqta pi", "rin=rin"]
}

test "a word that takes over the capital goes with the word that loses it" {
  expect paired("Atuq rin", "Hinaspa atoq rin") == ["Atuq|Hinaspa atoq", "rin=rin"]
}

test "a long story stays aligned after a long stretch that one version lacks" {
  (a, b) = ("huk atuq urqupi purisqa ".repeat(40), "huq atoq orqopi purisqa ".repeat(40))
  found = paired(a, "mayllamanta ".repeat(120) + b)
  expect found.count(pair => pair.contains("=")) == 160 and found.size == 161
}

test "a blob that's too long to be a word is never aligned" {
  expect paired("a".repeat(5000), "a".repeat(4999)).all(pair => pair.contains("|"))
}
