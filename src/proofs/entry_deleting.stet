// Why deleting entries keeps their hidden text.
part of entry_deleting

proof fn hidden_but_breaks_join(a: [Cell], new_a: [Cell], b: [Cell], new_b: [Cell], lens: Lens) {
  require keeps_hidden_but_breaks(a, new_a, lens), keeps_hidden_but_breaks(b, new_b, lens)
  claim keeps_hidden_but_breaks(a + b, new_a + new_b, lens)

  keeps_hidden_join(
    without_breaks(a),
    without_breaks(new_a),
    without_breaks(b),
    without_breaks(new_b),
    lens,
  )
}

proof fn shown_text_may_go(before: [Cell], after: [Cell], lens: Lens) {
  require every cell in before { is_break(cell.char) or not is_hidden(cell, lens) }
  claim keeps_hidden_but_breaks(before, after, lens)

  prove without_breaks(before).filter(cell => is_hidden(cell, lens)) == []
}
