import ./groups { split_letters }
import ./letter_alignment { align_letters }
import ./letters { usual_groups }
import ./sides { Both, Side }

// Reads words such as "atuq/atoq", or just "mayu" for one that both versions spell alike.
fn aligned(list: Str) -> List<AlignedWord> {
  list.split(' ').list().map(entry => {
    (a, other) = entry.cut('/')
    b = other else a
    columns = align_letters(split_letters(a, usual_groups), split_letters(b, usual_groups))
    AlignedWord { forms: Both { a, b }, columns, passage: 0 }
  })
}

// Describes each pattern, and then lists its counterexamples.
fn patterns_in(list: Str) -> List<Text> {
  words = aligned(list)
  find_patterns(words).map(pattern => {
    neighbors =
      pattern.neighbors.map(it => Text("{it.position.name} {it.letter}".trim())).join(", ")
    against = pattern.counterexamples.map(it => " {words[it.word].forms.a}").join("")
    "{pattern.forms.a}/{pattern.forms.b} ({neighbors}){against}"
  })
}

test "a substitution in one word is no pattern, even if it's there twice" {
  expect patterns_in("sunqu/sonqo mayu").is_empty()
}

test "the neighbors of a substitution are found" {
  expect patterns_in("qucha/qocha q'uñi/q'oñi atuq/atoq yuq/yoq mayu tuta puñuy muchay")
    == ["u/o (after q, after q', before q)"]
}

test "a neighbor may be one letter away, or the edge of the word" {
  expect patterns_in("urqa/orqa sunqa/sonqa urpi suni uma") == ["u/o (two_before q)"]
  expect patterns_in("kanchik/kanchis rinchik/rinchis tika") == ["k/s (at_end)"]
}

test "a substitution that always happens needs no neighbors" {
  expect patterns_in("wasi/huasi wawa/huahua wira/huira") == ["w/hu ()"]
}

test "each kind of counterexample is listed" {
  examples = "qucha/qocha quri/qori quy/qoy qusa/qosa quwi/qowi qupa/qopa mayu tuta runa kuka"
  expect patterns_in("{examples} quispe qolla qula/qala qoya/quya kusa/kosa")
    == ["u/o (after q) quispe qolla qula qoya kusa"]
}

test "two patterns of one letter are told apart by their neighbors" {
  expect patterns_in("kay/cay kan/can killa/quilla kiru/quiru")
    == ["k/c (before a)", "k/qu (before i)"]
}

test "an added letter is a pattern only if it has a place" {
  expect patterns_in("huk/uk hatun/atun ama") == ["h/ (at_start) ama"]
  expect patterns_in("huk/uk mayah/maya").is_empty()
}

test "a single letter is a counterexample to doubling it" {
  expect patterns_in("tata/tataa wawa/wawaa mama") == ["/a (after a) tata wawa mama mama"]
}

test "a letter inside a declared group is no counterexample" {
  expect patterns_in("huk/juk hatun/jatun chay phuyu") == ["h/j ()"]
}

test "a form is a counterexample even where it's lined up together with other letters" {
  expect patterns_in("huk/juk hatun/jatun huasi/wasi") == ["h/j () huasi"]
  expect patterns_in("juk/huk jatun/hatun wasi/huasi") == ["j/h () wasi"]
  expect patterns_in("quyta/qta qucha/qocha quri/qori qusa mayu tuta tuyka")
    == ["u/o (after q) quyta qusa"]
}

test "a letter inside another pattern's form is no counterexample" {
  expect patterns_in("huk/juk hatun/jatun huasi/wasi huira/wira") == ["h/j ()", "hu/w () huk"]
}

type Sample = a | u | o | h | w | q

fn spelled(letters: [Sample]) -> Text { letters.map(it => it.name).join("") }

test "every run of columns that spells a form is a site" (a: List<Sample>, b: List<Sample>) {
  columns = aligned("{spelled(a)}/{spelled(b)}")[0].columns.map(forms_of)
  forms = each(Forms { a: "u", b: "o" }, Forms { a: "w", b: "hu" })
  var expected = Set<(Int, Int)>()
  for side in Side.all {
    for from in 0..columns.size {
      for to in from + 1..=columns.size {
        run = columns[from..to].map(column => column.get(side))
        is_tight = not run[0].is_empty() and not run[run.size - 1].is_empty()
        other = columns[from..to].map(column => column.get(side.other())).join("")
        is_reversed = side == :a and run.join("") == forms.b and other == forms.a
        if is_tight and (run.join("") == forms.get(side) or is_reversed) {
          expected.add((from, to))
        }
      }
    }
  }

  expect find_sites(columns, forms).map(site => (Int(site.from), Int(site.to))).sorted()
    == expected.keys().sorted()
}

test "a counterexample is listed once, and really has a form of its pattern" (
  drawn: List<(List<Sample>, List<Sample>)>,
) {
  set_time_limit(5m)
  list = drawn.map(((a, b)) => " {spelled(a)}ta/{spelled(b)}ta").join("")
  words = aligned("qucha/qocha quri/qori huk/juk hina/jina{list}")
  for pattern in find_patterns(words) {
    all = pattern.examples + pattern.counterexamples
    expect Set.of(all.map(it => (it.word, it.site))).size == all.size
    for it in pattern.counterexamples {
      (found, forms) = (it.site.found, pattern.forms)
      expect it.is_near == (found != forms)
      expect found.a.contains(forms.a)
        or found.b.contains(forms.b)
        or found == Both { a: forms.b, b: forms.a }
    }
  }
}
