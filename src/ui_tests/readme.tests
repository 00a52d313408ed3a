// The example in README.md.
import ./keyboard { as_mac_stable, down, end, enter, tag_entries }
import ./writer { Writer, text_rows }

const sample: [u8] = embed "../../sample.md"

test "the example adds a line to the sample for Mac stable alone" {
  (passkeys, line) = ("- Passkeys unlock with Touch ID", "- Spotlight finds your tabs.")
  var writer = Writer.new(sample.utf8_lossy(), as_mac_stable)
  expect writer.press(down.repeat(4) + end + enter + line)
    .contains("Typing for  Windows ○stable ○beta  Mac ●stable ●beta  Linux ○stable ○beta")
  expect text_rows(writer.frame())[4..6] == ["¦{passkeys}¦.", Text(line)]
  expect writer.press(tag_entries + "s").contains("Reaches:   mac stable (it's inside mac)")
  expect writer.press(enter).contains("Mac ●stable ○beta") and writer.app.editor.unseen.size == 1

  exports = writer.exports()
  expect exports.map(text => text.contains(line)) == [false, false, true, false, false, false]
  expect exports[2].contains("{passkeys}.⏎{line}⏎")
}
