import ./choices { Choices }
import ./comparison { compare }
import ./letters { key_of, usual_groups }
import ./proposals { Decision, read_alone, settle_alone }
import ./writing { joined_text, shared_text }
import ./sides { Both, Side }

fn alone(text: Str, shape: Shape, choices: Choices = Choices {}) -> Text {
  joined_text(settle_alone(read_alone(text, usual_groups), choices, Map()), choices, shape)
}

test "every mark that passes for an apostrophe takes the shape, and what's beside it stays" {
  mark = each("'’‘‛´`′\u{2035}ʼʻʽʹˈˊꞌ＇\u{a78b}\u{374}\u{1fef}\u{1ffd}".char_list())
  text = "N\u{303}AT{mark}\u{ad}IT{mark}I s{mark}aqa"
  expect alone(text, :straight) == "N\u{303}AT'\u{ad}IT'I s'aqa"
  expect alone(text, :curly) == "N\u{303}AT’\u{ad}IT’I s’aqa"
  expect alone(text, :as_pasted) == text
}

test "a mark takes the shape wherever it's read as part of a word" {
  expect alone("q´ 1´000 ‘atuq’ta, ‘q’ ‘atuq’ ´ wasi´", :straight)
    == "q' 1'000 ‘atuq'ta, ‘q' ‘atuq’ ´ wasi´"
}

test "a closing quotation mark stays, even where a group has taken it" {
  text = each(
    "‘t´ikaq’ nin, pa’ wasi.",
    "‘—Hamuy, t´ikaq’ nin.",
    "‘…t´ikaq’\u{200b} nin.",
    "‘Nin ‘t´ikaq’ nispa hamuq’.",
  )
  expect alone(text, :straight) == text.replace("´", "'")
}

test "a last mark is the word's own before any quotation, and in a group that stands alone" {
  expect alone("hamuq´ ‘kay q´ sutin’ t´", :straight) == "hamuq' ‘kay q' sutin’ t'"
}

test "a word that's typed in capitals loses no saltillo to them" {
  decisions = Map.of(["tanta"], word => (Text(word), Decision { spelling: "t'anta" }))
  places = settle_alone(read_alone("tꞌika TANTA", usual_groups), Choices {}, decisions)
  expect joined_text(places, Choices {}, :curly) == "t’ika T’ANTA"
}

// Each has a * where it has an apostrophe.
table Word | text: Str {
  fox      | "atuq"
  flower   | "T*ika"
  entrails | "CH*UNCHUL*I"
  rough    | "s*aqa"
  name     | "Q*umirpi"
}

table Mark | text: Str {
  straight | "'"
  curly    | "’"
  acute    | "´"
  modifier | "ʼ"
}

table Quotes | open: Str | close: Str {
  no_quotes  | ""        | ","
  curly      | "‘"       | "’"
  straight   | "—'"      | "'.\n"
  acute      | "´¿"      | "?´"
  double     | "“"       | "”"
}

test "words take the shape, and quotation marks and exempt words stay, with one version or two" (
  story: List<(Quotes, Word, Mark)>,
  shape: Shape,
  base: Side,
) {
  var pasted = "", other = "", expected = ""
  for (quotes, word, mark) in story {
    wanted = match shape {
      :straight if word != :name => "'"
      :curly if word != :name => "’"
      else => mark.text
    }

    pasted.add("{quotes.open}{word.text.replace("*", mark.text)}{quotes.close} ")
    expected.add("{quotes.open}{word.text.replace("*", wanted)}{quotes.close} ")
    other.add("{word.text.replace("*", "′")} ")
  }

  var choices = Choices { base }
  choices.add_exempt("Q'umir-")
  texts = if base == :a { Both { a: pasted, b: other } } else { Both { a: other, b: pasted } }
  expect alone(pasted, shape, choices: choices) == expected
  expect shared_text(compare(texts, usual_groups), choices, shape: shape) == expected
}

test "any text reads the same in every shape" (text: Text, shape: Shape) {
  expect key_of(alone("t´ika {text}", shape)) == key_of("t´ika {text}")
}
