import ./markup

fn after(notes: Str, find: Str, new_text: Str, lens: Lens = :everything) -> (Text, Int, Int) {
  done = replaced(markup.parse(notes), find, new_text, lens)
  (markup.format(done.cells), done.tally.replaced, done.tally.skipped)
}

test "matches go from left to right, and new text isn't searched again" {
  expect after("aaaaa", "aa", "a") == ("aaa", 2, 0)
  expect after("a a", "a", "aa") == ("aa aa", 2, 0)
  expect after("aabb", "ab", "") == ("ab", 1, 0)
  expect after("", "a", "b") == ("", 0, 0)
}

test "a match that's skipped isn't overlapped either" {
  expect after(`a{mac|aa}`, "aa", "b") == (`a{mac|aa}`, 0, 1)
}

test "matching is exact, whatever size the characters are" {
  expect after("語é語É語e\u{301}", "é語", "👩") == ("語👩É語e\u{301}", 1, 0)
  expect after("e\u{301}", "e", "a") == ("a\u{301}", 1, 0)
}

test "All text has the passages for nobody, and none of the markup" {
  expect after(`{nobody|mac}{mac|\{a\}}`, "mac", "x") == (`{nobody|x}{mac|\{a\}}`, 1, 0)
  expect after(`{mac|\{a\}}`, "\{", "") == (`{mac|a\}}`, 1, 0)
}

test "conditions differ if they're nested differently, even for the same audiences" {
  notes = `{mac|{beta|4}}{mac beta|2}`
  expect after(notes, "42", "43") == (notes, 0, 1)
}

test "hidden text stays, whether it's around a match or inside it" {
  notes = `{linux|42}4{linux|x}2{linux|y}42{linux|z}`
  expect after(notes, "42", "new", :shared(:mac_beta))
    == (`{linux|42}4{linux|x}2{linux|y}new{linux|z}`, 1, 1)
  expect after(`{mac|4{beta|x}2}`, "42", "new", :restricted(:mac_stable))
    == (`{mac|{mac stable|new}{not mac stable|4}{beta|x}{not mac stable|2}}`, 1, 0)
}

test "under a restriction, the others keep the old words" {
  expect after(`42 {mac beta|42}`, "42", "43", :restricted(:mac_beta))
    == (`{mac beta|43}{not mac beta|42} {mac beta|43}`, 2, 0)
}

test "replacing words with themselves neither moves hidden text nor forks shared text" {
  notes = `4{linux|x}2 42`
  expect after(notes, "42", "42", :shared(:mac_beta)) == (notes, 1, 1)
  expect after(notes, "42", "42", :restricted(:mac_beta)) == (notes, 2, 0)
}
