# Notes

## Open questions about the spec
None.

## Rules that must always hold
1. If my text comes back untouched, I get exactly my original, and no complaints. I also get exactly
   my original if each of its parts comes back untouched or not at all. An untouched part has no
   problems, and never falls back.
2. A token is never something that my text already says, in any case, spacing or width. Nor does my
   text spell one when the tokens in it are dropped or moved.
3. A token whose case, spacing or width was changed, in any mix, still comes back as its span. The
   full-width prose around it is kept as it came, and is never narrowed to ASCII.
4. A damaged token never comes back as a span unless that's the only one it can stand for.
5. I'm told of every token that's missing, repeated or invented.
6. I'm always told if a closing tag lands before its opener, or if my pairs no longer nest. With
   `:tags`, I'm told of such a closing tag even if my original's tags don't nest.
7. Tokens may move. If they all come back once and still nest, nothing is reported as a problem.
8. With `:tags`, a closed comment, script or style is protected whole, unless an earlier match covers
   its start. None of it is sent out, and the tags inside it never change how those around it pair.
9. Whatever the replies to my parts, the joined text has each of my spans restored exactly once,
   and every pair opens before it closes and nests.
10. One part's reply never changes whether another part is kept.
11. Joining never swaps a part that has words for only spans and spaces.
12. Finding marks, splitting, checking every part and joining take time in step with my text and the
    replies, even with a million parts, or with comments, scripts or tags that never close. Each
    copy of a repeated token costs as much as its span.

For a part's reply, rules 3 to 7 are about that part's own tokens. Any other token is invented.
A loose pair has to open before it closes, but needn't nest.

## Other rules

### Finding marks
- A pattern with an empty text matches nothing, and nor does a delimiter that's never closed.
- When a phrase is looked for, an accent counts as part of the character directly before it, even a
  space or an invisible mark. So `1` is found in the keycap `1\u{fe0f}\u{20e3}`.
- With `:tags`, a tag that's left without a partner, even a loose one, is protected alone.
- `</i/>` is a closing tag, and not one that closes itself.
- A slash that touches an unquoted value is part of the value, as in HTML. So `<a href=/docs/>` and
  `<item id=1/>` are opening tags, and `<item id=1 />` and `<item id="1"/>` close themselves.
- A script's or a style's closing tag has to be finished, like any other tag. So `</script x="y">`
  ends a script, and a `</script` that meets another `<` before its `>` doesn't.

### Protecting and restoring
- Spans that touch are accepted, and each gets its own token.
- A full-width letter, digit or token's bracket breaks up the key, as its ASCII form does. So a text
  with `Z１QX` doesn't get a longer key, just as one with `Z1QX` doesn't.
- A circled `[ⓏⓆⓍ①]` is prose, and doesn't make the key longer. If the outside process turns it
  into ASCII, or rewords other prose into a token, that's taken for the token.
- If a token's key was misspelled, or the token lost its opening bracket and gained a space in its
  key, its span is reported as missing, but nothing is reported as garbled.
- If pairs cross in many ways, not every crossing need be listed. A pair whose closer came first, or
  that lost a tag, isn't checked for crossing, since it's reported already.

### Sending in parts
- Blanks at the end of a text don't count when deciding whether all the rest fits in one part, since
  no part ends with them. So `"A. b\n"` is one part at limit 4.
- A sentence's end is after all the closers that follow its mark. If the last of them doesn't fit,
  that sentence has no end in this part, and the closers that spill into the next don't end one
  there either.
- Where a part ends, accents are looked for in the text that's sent. So a part may end before a
  token whose span begins with one.
- In a part's reply, a token that's in no part is described like another part's, as belonging
  elsewhere in the text.
- Only joining calls a reply unanswered. Checked alone, a reply that's empty, blank or has no words
  is read like any other, so an empty one has no problems if its part has no tokens.
