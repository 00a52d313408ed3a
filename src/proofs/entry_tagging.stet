// Why tagging entries keeps all of their text.
part of entry_tagging

proof fn tagging_keeps_text(before: [Cell], after: [Cell], condition: Audiences) {
  require before.size == after.size
  require every at in 0..before.size {
    after[at].char == before[at].char and every audience: Audience {
      if condition.has(audience) {
        appears(after[at], audience) == appears(before[at], audience)
      }
    }
  }

  claim spelled(without_breaks(after)) == spelled(without_breaks(before))
  claim every audience: Audience {
    if condition.has(audience) { variant(after, audience) == variant(before, audience) }
  }

  decreases before.size

  if before.size > 0 {
    last = before.size - 1
    tagging_keeps_text(before[..last], after[..last], condition)
    prove before == before[..last] + [before[last]]
    prove after == after[..last] + [after[last]]
  }
}
