# Reviews

## 2027-01-07, at ee9cea8

### Bug: a phrase is cut off from the accent on its last letter, if that letter has no case
- **Input:** `find_marks("カート\u{3099}で払う", [:phrase("カート")])`. The text is `カードで払う` ("pay by card"), with `ド` written as `ト` and a separate voicing mark, as in text from macOS file names and some PDFs. The phrase means "cart".
- **Right answer:** no marks, which is what the same text gets with `ド` as one character. NOTES.md says that "an accent that's written as a character of its own counts as part of its letter", so the third letter is `ド`, and the phrase isn't there. README.md's limit on letters without case lets a phrase end inside a word, but not inside a letter.
- **What it did:** it marked 0..9, so `protect` sends `[ZQX1]\u{3099}で払う`, with the accent loose. The reply `Pay by [ZQX1]` is restored as `Pay by カート`, with no problems. "Card" has become "cart".
- **The same happens** with the Hindi name `कमल` in `कमला` (sent as `[ZQX1]ा`), the Thai `ไม` in `ไม้`, and `=` in `=\u{338}` (`≠`). A near case is the Korean `카카오`, which is found in `카카온` when both are decomposed, and cuts its last syllable in two.

### Gaps for the owner to decide
Each was seen, and none draws a problem. The pattern is `:tags` unless another is given.
1. **Tags that don't nest in the original aren't all paired, so a closer can land first unreported.** For `<b><i>x</b></i>`, the reply `[ZQX4][ZQX1][ZQX2]x[ZQX3]` gives `</i><b><i>x</b>`. NOTES.md allows it, but SPEC.md says that this is always reported.
2. **A reply that has lost all its words is kept.** `Do <b>not</b> delete. Bye.` has two parts at limit 28. The replies `[ZQX1][ZQX2]` and a lone full-width space (U+3000) join to `<b></b>` and spaces, with no fallbacks. A lone no-break or zero-width space is kept too.
3. **Markup that the service writes isn't checked.** For `Hi. <b>Bye</b>.` at limit 16, the replies `Hi <!--` and `</b>[ZQX1]Bye[ZQX2].` join to `Hi <!-- </b><b>Bye</b>.`
4. **Prose that has a tag's form can hide whole paragraphs.** `If a<b, stop.\n\nMore prose here.\n\n> quote` is sent as `If a[ZQX1] quote`, so the rest is never translated.
5. **Code in a tag is sent.** `<button onClick={() => go()}>` is sent as `[ZQX1] go()}>`, and `<a <?php echo $x ?> href="x">` is sent whole. So is Markdown code in double backticks, with README.md's pattern for single ones.
6. **A soft hyphen ends a word.** `:phrase("Go")` is found in `Go\u{ad}pher`.

README.md's limits are as it gives them, and tests/limits.tests says that the owner has settled most. Those that could hurt most:
- `<ul><li></li></ul>` can come back as `<li><ul></ul></li>`.
- Sentences that had no space between them get none, so `你好。再见。` in two parts joins to `Hello.Bye.`
- Remains such as `Ｚ ＱＸ９】` go unreported, while `[Z, Q, X]` translated as `【Z、Q、X】` is called garbled.
- A 60 KB reply that repeats the token of a 100 KB span took 2 GB to check and join.

### What was tried
All through a built caller, which isn't committed. Nothing else was wrong.
- About 50 cases by hand: some of the ticket's, text that already has tokens in either width, a shielded text shielded again, huge numbers, empty texts and extreme limits. Both demos.
- 30,000 documents built from known markup. The marks were the known ones, and the parts matched a new model of README.md's rules.
- 30,000 damaged replies, each in ASCII and in mixed widths. They had the same text apart from width, and the same problems at matching offsets.
- 35,000 replies to parts, with tokens moved, dropped and repeated. `check` listed what `restore` does with the other parts untouched, and `join` listed what `check` did.
- 80 MB in a million parts, replies with a million full-width keys, brackets, digits or invented tokens, a text of half a million keys, and 1,500 texts of repeated broken markup. The first took 5 seconds from start to finish, and each of the others under one.
