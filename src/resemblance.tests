test "accents come off one at a time" {
  expect lookalikes('ế') == ['Ế', 'ê', 'e']
  expect lookalikes('Ǿ') == ['ǿ', 'Ø', 'O']
  expect lookalikes('й') == ['Й', 'и']
}

test "signs and special forms" {
  expect lookalikes('€') == ['e'] and lookalikes('²') == ['2'] and lookalikes('{') == ['(']
  expect lookalikes('«') == ['<', ','] and lookalikes('|') == ['/']
  expect lookalikes('\u{a0}') == [' ']
}

test "some characters resemble nothing" { expect lookalikes(each('☃', '˘', '\u{301}')).is_empty() }

test "no character is in two families" {
  expect family_heads.size == families.words().list().sum(family => family.char_count() - 1)
}
