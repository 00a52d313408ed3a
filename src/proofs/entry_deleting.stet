// Why deleting entries keeps their hidden text.
part of entry_deleting

proof fn hidden_words_join(a: [Cell], new_a: [Cell], b: [Cell], new_b: [Cell], lens: Lens) {
  require keeps_hidden_words(a, new_a, lens), keeps_hidden_words(b, new_b, lens)
  claim keeps_hidden_words(a + b, new_a + new_b, lens)

  keeps_hidden_join(words(a), words(new_a), words(b), words(new_b), lens)
}

proof fn shown_words_may_go(before: [Cell], after: [Cell], lens: Lens) {
  require every cell in before { is_break(cell.char) or not is_hidden(cell, lens) }
  claim keeps_hidden_words(before, after, lens)

  prove words(before).filter(cell => is_hidden(cell, lens)) == []
}
