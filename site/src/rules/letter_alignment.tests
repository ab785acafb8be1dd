import ./columns { differs }
import ./groups { split_letters }
import ./letters { usual_groups, written_text }

fn columns_of(a: Str, b: Str) -> List<Column> {
  align_letters(split_letters(a, usual_groups), split_letters(b, usual_groups))
}

fn aligned(a: Str, b: Str) -> Text {
  columns_of(a, b)
    .map(column => {
      if differs(column) {
        "{written_text(column.a)}/{written_text(column.b)}"
      } else {
        written_text(column.a)
      }
    })
    .join(" ")
}

test "three vowels line up with five" {
  expect aligned("Sunqu", "sonqo") == "S u/o n q u/o"
  expect aligned("q'illu", "q’ello") == "q' i/e ll u/o"
}

test "one letter can stand for two" {
  expect aligned("wawa", "huahua") == "w/hu a w/hu a"
  expect aligned("killa", "quilla") == "k/qu i ll a"
  expect aligned("qucha", "ccocha") == "q/cc u/o ch a"
}

test "a declared group is exchanged whole" {
  expect aligned("qullqi", "qolqe") == "q u/o ll/l q i/e"
  expect aligned("ch'aki", "chaki") == "ch'/ch a k i"
}

test "a letter may have no partner" {
  expect aligned("huk", "uk") == "h/ u k"
  expect aligned("qiru", "quero") == "q /u i/e r u/o"
  expect aligned("", "") == ""
}

type Sample = a | i | e | u | o | q | c | h | l | w

test "swapping the versions mirrors the columns" (first: List<Sample>, second: List<Sample>) {
  (a, b) = (first.map(it => it.name).join(""), second.map(it => it.name).join(""))
  expect columns_of(a, b) == columns_of(b, a).map(column => Both { a: column.b, b: column.a })
}
