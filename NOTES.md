# Notes

## Open questions about the spec
- **How much damage should be repaired?** SPEC.md names changed case and added spaces, so only those
  are. A token that lost a bracket or a digit is reported and never restored, even if just one span
  is missing, since a wrong guess would put the wrong code in the text.
- **Who owns a space beside a token?** One that's added inside the brackets is dropped. One that's
  added outside them is kept, since it can't be told from a space that the translation needs.
- **How eagerly should the remains of a token be reported?** An extra `Z QX9]` or `[ZX2]` isn't
  reported if every real token came back, while the prose `[Z轴与Q值和X轴]` is reported as garbled.
  Looking harder would raise more false alarms, and looking less hard would miss more remains.
- **Should a crossing be listed when one of its own tags is repeated?** `<a><b></a></b><a></a>` is
  only reported as repeated, so a caller who tolerates repeats gets crossed tags. Checking every
  copy would need a rule for which closer goes with which opener.
- **Should a pair have to stay inside its parent?** `<ul><li></li></ul>` may come back as
  `<li><ul></ul></li>` with no problem. Reporting that would also report `<b><i>` becoming `<i><b>`.
- **Should a reply's growth be limited?** A 60 KB reply that repeats the token of a 100 KB span is
  restored to 1 GB. The alternative is to restore just the first copy.
- **Should `:tags` find every XML name?** `<élève>`, `<Документ>` and `<_id>` are sent unprotected.
  HTML takes them for text, and finding them would also hide prose such as `<기생충>` or `x<ε, y>0`.
  The alternative is a separate pattern for XML.
- **Should `:tags` know comments and scripts?** In `<b>x<!-- </b> -->y</b>` it pairs `<b>` with the
  closer in the comment, so the real one can land first unreported. `:between` avoids that. Building
  it in would mean that comments are never translated.
- **Should letters without case make a word, in scripts that use spaces?** The phrase `שלומי` is
  found inside `שלומית`. Refusing that would also miss a name that has a Hebrew or Arabic prefix.

## Rules that must always hold
1. If I shield a text and restore it straight away, I get exactly my text, and no complaints.
2. A token is never something that my text already says, in any case or spacing. Nor does my text
   spell one when the tokens in it are dropped or moved.
3. A token whose case or spacing was changed still comes back as its span.
4. A damaged token never comes back as a span unless that's the only one it can stand for.
5. I'm told of every token that's missing, repeated or invented.
6. I'm always told if a closing tag lands before its opener, or if my pairs no longer nest.
7. Tokens may move. If they all come back once and still nest, nothing is reported as a problem.

## Other rules
- Marks that overlap are refused and not merged, and so are empty ones, and pairs that don't nest in
  the original. Spans that only touch are fine, and each gets its own token.
- Every copy of a repeated token is restored. A missing span isn't put back anywhere.
- What remains of a garbled token stays in the text, and its span is reported as missing too. If the
  key itself was misspelled, or lost its bracket and gained a space, the span is only missing.
- The key avoids my text as it's written, and with its spans cut out. If the outside process rewords
  the text into something that spells a token, that's taken for the token. That includes turning a
  full-width `［ＺＱＸ１］` into ASCII.
- A pair may move into or out of another, as long as they still nest.
- Crossing is only checked among pairs whose tags came back once and in order, since the others are
  reported already. If pairs cross in many ways, at least one is reported, but maybe not all.
- A phrase is part of a longer word only where a digit or a letter that has case meets another. So
  a name is found in Chinese text, which has no spaces. An accent that's written as a character of
  its own counts as part of its letter, and a phrase never ends between two accents.
- A pattern with an empty text matches nothing, and nor does a delimiter that's never closed.
- The `:tags` pattern pairs a closing tag with the nearest open tag of its name, in any case. A tag
  that's left without a partner is protected alone. It treats comments and the contents of a
  script as ordinary text, so protect those with `:between`. Prose that has a tag's form, as in
  `a<b and c>d`, is taken for one.
- A slash that touches an unquoted value is part of the value, as in HTML. So `<a href=/docs/>` and
  `<item id=1/>` are opening tags, and `<item id=1 />` and `<item id="1"/>` close themselves.
