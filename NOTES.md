# Notes

## Open questions about the spec
- The spec doesn't name the systems or the channels. They are Windows, Mac and Linux, and stable and
  beta. "Edition" is taken to mean the release channel.
- Should tagging a selection also tag the text that's hidden inside it? It doesn't, since that would
  change who receives words that the writer can't see.

## Rules that must always hold
1. Deleting across a tick never removes the text hidden there, or changes who receives it.
2. An edit restricted to one audience leaves every other audience's export identical.
3. A nested passage appears only where its own condition and all the enclosing ones hold.
4. The words that I type go to exactly the audiences that the strip shows.
5. What I see in an audience's view, apart from the ticks, is what that audience's export says.
6. Every passage that nobody would see is pointed out, and no other is.
7. I don't lose work: what I save opens as it was, and any edit can be undone.
