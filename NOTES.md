# Notes

## Open questions about the spec
None.

## Rules that must always hold
1. If I shield a text and restore it straight away, I get exactly my text, and no complaints.
2. A token is never something that my text already says, in any case, spacing or width. Nor does my
   text spell one when the tokens in it are dropped or moved.
3. A token whose case or spacing was changed still comes back as its span. In any mix of full-width
   letters, digits and the brackets `［］【】`, it comes back as the same span as it would in ASCII.
4. A damaged token never comes back as a span unless that's the only one it can stand for.
5. I'm told of every token that's missing, repeated or invented.
6. I'm always told if a closing tag lands before its opener, or if my pairs no longer nest. With
   `:tags`, I'm told of such a closing tag even if my original's tags don't nest.
7. Tokens may move. If they all come back once and still nest, nothing is reported as a problem.
8. With `:tags`, no part of a closed comment, script or style is sent out, unless an earlier match
   covers its start.
9. Tags inside a protected comment, script or style never change how the tags around it pair.
10. The time to find marks grows in step with my text, even if it's full of comments, scripts or
    tags that never close.
11. Whatever the replies to my parts, the joined text has each of my spans restored exactly once,
    and every pair opens before it closes and nests.
12. If each part comes back untouched or not at all, I get exactly my original. An untouched part
    has no problems, and never falls back.
13. One part's reply never changes whether another part is kept.
14. Splitting, checking every part and joining take time in step with my text and the replies, even
    with a million parts. Each copy of a repeated token costs as much as its span.
15. The full-width prose of a reply is kept as it came, and is never narrowed to ASCII.
16. Joining never swaps a part that has words for only spans and spaces.

For a part's reply, rules 3 to 7 are about that part's own tokens. Any other token is invented.
A loose pair has to open before it closes, but needn't nest.

## Other rules
- Marks that overlap are refused and not merged, and so are empty ones, and pairs that don't nest in
  the original, unless one is loose. Spans that only touch are fine, and each gets its own token.
- What remains of a garbled token stays in the text, and its span is reported as missing too. If the
  key itself was misspelled, or lost its bracket and gained a space, the span is only missing.
- The key avoids my text as it's written, and with its spans cut out. If the outside process rewords
  the text into something that spells a token, that's taken for the token. That includes turning a
  circled `[ⓏⓆⓍ①]` into ASCII.
- Wherever the key is looked for, a full-width letter, digit or token's bracket counts as its ASCII
  form. So a text with `ＺＱＸ` gets a longer key, and one with `Z１QX` doesn't, just as with `Z1QX`.
- If pairs cross in many ways, at least one crossing is reported, but maybe not all. A pair whose
  closer came first, or that lost a tag, isn't checked for crossing, since it's reported already.
- When a phrase is looked for, an accent that's written as a character of its own counts as part of
  the character directly before it, even a space. An invisible mark isn't an accent, so `1` is found
  in the keycap `1\u{fe0f}\u{20e3}`.
- Where a part ends, accents are looked for in the text that's sent. So a part may end before a
  token whose span begins with one.
- A pattern with an empty text matches nothing, and nor does a delimiter that's never closed.
- With `:tags`, a tag that's left without a partner, even a loose one, is protected alone. `</i/>`
  is a closing tag, and not one that closes itself.
- A script's or a style's closing tag has to be finished, like any other tag. So `</script x="y">`
  ends a script, and a `</script` that meets another `<` before its `>` doesn't.
- A slash that touches an unquoted value is part of the value, as in HTML. So `<a href=/docs/>` and
  `<item id=1/>` are opening tags, and `<item id=1 />` and `<item id="1"/>` close themselves.
- Blanks at the end of a text don't count when deciding whether all the rest fits in one part, since
  no part ends with them. So `"A. b\n"` is one part at limit 4.
- A sentence's end is after all the closers that follow its mark. If the last of them doesn't fit,
  that sentence has no end in this part, and the closers that spill into the next don't end one
  there either.
- A token that's in no part is treated like another part's: in a reply, it's invented, and is
  described as belonging elsewhere in the text.
- Only joining calls a reply unanswered. Checked alone, a reply that's empty, blank or has no words
  is read like any other, so an empty one has no problems if its part has no tokens.
