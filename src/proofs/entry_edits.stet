// Why deleting entries keeps their hidden text, and tagging them keeps all of their text.
part of entry_edits

proof fn tagging_keeps_text(before: [Cell], after: [Cell], condition: Audiences) {
  require before.size == after.size
  require every at in 0..before.size {
    after[at].char == before[at].char and every audience: Audience {
      if condition.has(audience) {
        appears(after[at], audience) == appears(before[at], audience)
      }
    }
  }

  claim spelled(words(after)) == spelled(words(before))
  claim every audience: Audience {
    if condition.has(audience) { variant(after, audience) == variant(before, audience) }
  }

  decreases before.size

  if before.size > 0 {
    last = before.size - 1
    tagging_keeps_text(before[..last], after[..last], condition)
    prove before == before[..last] + [before[last]]
    prove after == after[..last] + [after[last]]
  }
}

proof fn hidden_words_join(a: [Cell], new_a: [Cell], b: [Cell], new_b: [Cell], lens: Lens) {
  require keeps_hidden_words(a, new_a, lens), keeps_hidden_words(b, new_b, lens)
  claim keeps_hidden_words(a + b, new_a + new_b, lens)

  keeps_hidden_join(words(a), words(new_a), words(b), words(new_b), lens)
}

proof fn shown_words_may_go(before: [Cell], after: [Cell], lens: Lens) {
  require every cell in before { is_break(cell.char) or not is_hidden(cell, lens) }
  claim keeps_hidden_words(before, after, lens)

  prove words(before).filter(cell => is_hidden(cell, lens)) == []
}
