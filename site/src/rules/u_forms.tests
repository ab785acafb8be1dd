import ./letters { split_letters, usual_groups }

test "a consonant is one letter with no vowel in it" {
  for (form, against) in [("hu", "w"), ("qu", "k"), ("qu", "k'"), ("chu", "ñ")] {
    expect is_u_form(form, against, usual_groups + ["hu"])
  }

  for (form, against) in [
    ("qu", "qo"), ("qu", "hu"), ("hu", "u"), ("hu", "ó"), ("hu", ""), ("hu", "'"), ("ku", "kw"),
    ("nku", "n"), ("au", "w"), ("u", "w"), ("w", "hu"),
  ] {
    expect not is_u_form(form, against, usual_groups + ["hu"])
  }
}

test "a vowel may have an accent, or begin a group" {
  letters = split_letters("aEÍo\u{301}üâayyñ'", ["ay"])
  expect List.filled_by(12, at => Int(at)).filter(at => has_vowel_at(letters, at))
    == [0, 1, 2, 3, 4, 5, 6]
}
