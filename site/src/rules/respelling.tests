import ./choices { Choices, Extension, Ruling }
import ./comparison { compare }
import ./letters { key_of, usual_groups }
import ./settling { shared_text }
import ./sides { Both }

test "a letter that two mirrored patterns both add is added once" {
  found = compare(Both { a: "hatun hina amuy uk. Allpa", b: "atun ina hamuy huk." }, usual_groups)
  patterns: List<Ruling> = [
    Ruling { forms: Both { a: "h", b: "" }, side: :a },
    Ruling { forms: Both { a: "", b: "h" }, side: :b },
  ]
  extensions = patterns.map(ruling => Extension { ruling, word: "allpa", letter: 0 })
  expect shared_text(found, Choices { patterns, extensions }) == "hatun hina hamuy huk. Hallpa"
}

test "of two exchanges that overlap the first is kept, and two that only touch are both kept" {
  spans: List<(Size, Size)> = [(0, 0), (0, 0), (0, 2), (1, 1), (1, 3), (2, 2), (2, 3), (2, 3)]
  kept = without_overlaps(spans.map(((from, to)) => Exchange { from, to, form: "h" }))
  expect kept.map(it => "{it.from}-{it.to}") == ["0-0", "0-2", "2-2", "2-3"]
}
