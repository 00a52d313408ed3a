// Why replacing one match after another does to the view what a plain editor would.
part of replacing

proof fn shown_split(cells: [Cell], start: Int, middle: Int, end: Int, lens: Lens) {
  require 0 <= start <= middle <= end <= cells.size
  claim shown(cells[start..end], lens)
    == shown(cells[start..middle], lens) + shown(cells[middle..end], lens)
}

proof fn only_hidden_is_passed(cells: [Cell], start: Int, end: Int, lens: Lens) {
  require 0 <= start <= end <= cells.size
  require every at in start..end { is_hidden(cells[at], lens) }
  claim shown(cells[start..end], lens) == []
  claim shown(cells[start..], lens) == shown(cells[end..], lens)
}

// The new words and what's left of a match read as those words alone.
proof fn retyping(matched: [Cell], added: [Cell], left: [Cell], new_text: Str, lens: Lens) {
  require matched.size > 0, not is_hidden(matched[0], lens)
  require added.map(cell => cell.char) == new_text.char_list()
  require every audience: Audience {
    variant(added, audience)
      == if appears(matched[0], audience) and lens.may_affect(audience) {
        new_text.char_list()
      } else {
        []
      }
  }

  require keeps_hidden(matched, left, lens), spares_others(matched, left, lens)
  require if lens.viewer() is some(viewer) {
    variant(left, viewer).size == 0
  } else {
    left.size == 0
  }

  claim keeps_hidden(matched, added + left, lens), spares_others(matched, added + left, lens)
  claim shown(added + left, lens) == utf8_chars(new_text)

  keeps_hidden_join([], added, matched, left, lens)
  shown_is_variant(added, lens)
  shown_is_variant(left, lens)
}

// Those who get the new text had just the old words, and keep none of them. The rest lose nothing.
proof fn match_is_whole(matched: [Cell], find: Str, lens: Lens) {
  require matched.size > 0, not is_hidden(matched[0], lens), not is_skipped(matched, lens)
  require shown(matched, lens) == utf8_chars(find)
  claim every audience: Audience {
    if appears(matched[0], audience) and lens.may_affect(audience) {
      variant(matched, audience) == find.char_list() and spared_text(matched, lens, audience) == []
    } else {
      spared_text(matched, lens, audience) == variant(matched, audience)
    }
  }

  prove every audience: Audience {
    if appears(matched[0], audience) and lens.may_affect(audience) {
      matched.filter(cell => appears(cell, audience))
        == matched.filter(cell => not is_hidden(cell, lens))
    }
  }
}

proof fn shown_is_variant(cells: [Cell], lens: Lens) {
  claim shown(cells, lens) == match lens.viewer() {
    some(viewer) => variant(cells, viewer).map(char => Int(u32(char)))
    none => cells.map(cell => cell.char).map(char => Int(u32(char)))
  }
}

// A match of bytes is a match of whole characters.
proof fn first_match_splits(text: Str, find: Str, new_text: Str, at: Int) {
  require find.size > 0, text.find_bytes(find) == at
  claim {
    (head, tail) = (text.bytes[..at], text.bytes[at + find.size..])
    utf8_chars(text) == utf8_chars(head) + utf8_chars(find) + utf8_chars(tail)
      and utf8_chars(text.bytes.replace(find, new_text))
        == utf8_chars(head) + utf8_chars(new_text) + utf8_chars(tail.replace(find, new_text))
      and utf8_chars(head).size == head.char_count()
  }

  claim utf8_chars(find).size == find.char_count() > 0

  (head, tail) = (text.bytes[..at], text.bytes[at + find.size..])
  utf8_chars_cut(text, at)
  prove text.bytes[at..] == find.bytes + tail
}

// If `done` stands for the notes up to `start`, and `more` for the next stretch, together they
// stand for the notes up to `end`.
proof fn goes_on(cells: [Cell], start: Int, end: Int, done: [Cell], more: [Cell], lens: Lens) {
  require 0 <= start <= end <= cells.size
  require keeps_hidden(cells[..start], done, lens), spares_others(cells[..start], done, lens)
  require keeps_hidden(cells[start..end], more, lens), spares_others(cells[start..end], more, lens)
  claim keeps_hidden(cells[..end], done + more, lens),
    spares_others(cells[..end], done + more, lens)
  claim shown(done + more, lens) == shown(done, lens) + shown(more, lens)

  prove cells[..end] == cells[..start] + cells[start..end]

  keeps_hidden_join(cells[..start], done, cells[start..end], more, lens)
}
