# Reviews
Both bugs below are fixed. So are the first review's gaps 1 and 2, and the accent in the second's gap 7. The owner has settled the other gaps, and README.md gives them as limits.

## 2027-01-07, at ee9cea8

### Bug: a phrase is cut off from the accent on its last letter, if that letter has no case
- **Input:** `find_marks("カート\u{3099}で払う", [:phrase("カート")])`. The text is `カードで払う` ("pay by card"), with `ド` written as `ト` and a separate voicing mark, as in text from macOS file names and some PDFs. The phrase means "cart".
- **Right answer:** no marks, which is what the same text gets with `ド` as one character. NOTES.md says that "an accent that's written as a character of its own counts as part of its letter", so the third letter is `ド`, and the phrase isn't there. README.md's limit on letters without case lets a phrase end inside a word, but not inside a letter.
- **What it did:** it marked 0..9, so `protect` sends `[ZQX1]\u{3099}で払う`, with the accent loose. The reply `Pay by [ZQX1]` is restored as `Pay by カート`, with no problems. "Card" has become "cart".
- **The same happens** with the Hindi name `कमल` in `कमला` (sent as `[ZQX1]ा`), the Thai `ไม` in `ไม้`, and `=` in `=\u{338}` (`≠`). A near case is the Korean `카카오`, which is found in `카카온` when both are decomposed, and cuts its last syllable in two.

### Gaps for the owner to decide
Each was seen, and none draws a problem. The pattern is `:tags` unless another is given.
1. **Tags that don't nest in the original aren't all paired, so a closer can land first unreported.** For `<b><i>x</b></i>`, the reply `[ZQX4][ZQX1][ZQX2]x[ZQX3]` gives `</i><b><i>x</b>`. NOTES.md allows it, but SPEC.md says that this is always reported.
2. **A reply that has lost all its words is kept.** `Do <b>not</b> delete. Bye.` has two parts at limit 28. The replies `[ZQX1][ZQX2]` and a lone full-width space (U+3000) join to `<b></b>` and spaces, with no fallbacks. A lone no-break or zero-width space is kept too.
3. **Markup that the service writes isn't checked.** For `Hi. <b>Bye</b>.` at limit 16, the replies `Hi <!--` and `</b>[ZQX1]Bye[ZQX2].` join to `Hi <!-- </b><b>Bye</b>.`
4. **Prose that has a tag's form can hide whole paragraphs.** `If a<b, stop.\n\nMore prose here.\n\n> quote` is sent as `If a[ZQX1] quote`, so the rest is never translated.
5. **Code in a tag is sent.** `<button onClick={() => go()}>` is sent as `[ZQX1] go()}>`, and `<a <?php echo $x ?> href="x">` is sent whole. So is Markdown code in double backticks, with README.md's pattern for single ones.
6. **A soft hyphen ends a word.** `:phrase("Go")` is found in `Go\u{ad}pher`.

README.md's limits are as it gives them, and tests/limits.tests says that the owner has settled most. Those that could hurt most:
- `<ul><li></li></ul>` can come back as `<li><ul></ul></li>`.
- Sentences that had no space between them get none, so `你好。再见。` in two parts joins to `Hello.Bye.`
- Remains such as `Ｚ ＱＸ９】` go unreported, while `[Z, Q, X]` translated as `【Z、Q、X】` is called garbled.
- A 60 KB reply that repeats the token of a 100 KB span took 2 GB to check and join.

### What was tried
All through a built caller, which isn't committed. Nothing else was wrong.
- About 50 cases by hand: some of the ticket's, text that already has tokens in either width, a shielded text shielded again, huge numbers, empty texts and extreme limits. Both demos.
- 30,000 documents built from known markup. The marks were the known ones, and the parts matched a new model of README.md's rules.
- 30,000 damaged replies, each in ASCII and in mixed widths. They had the same text apart from width, and the same problems at matching offsets.
- 35,000 replies to parts, with tokens moved, dropped and repeated. `check` listed what `restore` does with the other parts untouched, and `join` listed what `check` did.
- 80 MB in a million parts, replies with a million full-width keys, brackets, digits or invented tokens, a text of half a million keys, and 1,500 texts of repeated broken markup. The first took 5 seconds from start to finish, and each of the others under one.

## 2027-01-07, at 7d3d16f
The code hasn't changed since the review above, so its bug and gaps still stand. This one looked mostly at `:phrase`, `:between`, patterns used together, a caller's own marks and real documents.

### Bug (small): a name next to a circled sign such as `Ⓡ` or `Ⓒ` isn't protected
- **Input:** `find_marks("AcmeⓇ Cloud", [:phrase("Acme")])`. `Ⓡ` is U+24C7, which is often typed for `®` in Japanese and Korean text.
- **Right answer:** a mark at 0..4, as `Acme® Cloud` and `Acme™` get. README.md says that a phrase is found "unless it's part of a longer word", and that's so "only where a digit or a letter that has case meets another". Unicode does give `Ⓡ` a case, but its category is symbol, and no reader takes `AcmeⓇ` for a longer word.
- **What it did:** it found no marks, so the name is sent as prose. The reply `SommetⓇ Nuage` is returned with no problems, and the name is gone.
- **The same happens** in `ⒸAcme 2027`, and before an emoji in `Acme🅰️`. In all, 130 circled and squared symbols hide a name.

### Gaps for the owner to decide
Each was seen, follows from a rule in README.md, and draws no problem. The worst is first.
1. **A phrase is missed where it touches a code that ends in a letter, even a protected one.** With `:between("\u{1b}[", "m")` for terminal colors and `:phrase("Acme")`, `Get \u{1b}[1mAcme\u{1b}[0m` is sent as `Get [ZQX1]Acme[ZQX2]`. Likewise, as phrases, `%d` isn't found in `%dMB`, nor a backslash and `n` in `Save?\nPress OK`.
2. **One stray delimiter swaps prose and code from there on.** With README.md's pattern for backticks, ``Don`t run it. Use `rm -rf x` or `ls`.`` is sent as ``Don[ZQX1]rm -rf x[ZQX2]ls`.``
3. **A delimiter can end inside a tag, which then has no partner.** With `:tags` and `:between("$", "$")`, `5$ <a href="?$top=1">go</a>` is sent as `5[ZQX1]top=1">go[ZQX2]`. Half the tag goes out, and `</a>` can come back first.
4. **Only `:tags` finds pairs.** With `:between("{%", "%}")`, `{% if a %}x{% endif %}` can come back as `{% endif %}x{% if a %}`. An `<li>` with no closing tag, which HTML allows, can leave its `<ul>`.
5. **Words can leave their pair.** `<a href="x">Click</a> here` can come back as `<a href="x"></a>Cliquez ici`, with a link that can't be clicked.
6. **A phrase has to match byte for byte.** `Acme Cloud` isn't found across a line break or a no-break space, nor `Café` where its accent is written separately.
7. **A part can begin with the last one's accent or closing quote.** `สวัสดีครับ` at limit 24 is cut between a letter and its vowel mark, so the replies `Hello` and none join to `Helloับ`. `他说：“你好。”然后走了。` at limit 30 is cut before the `”`.
8. **A large glossary can be slower than README.md's figure.** 10,000 Chinese phrases took 1.2 seconds for a megabyte, but Russian and Arabic took about 4, Hindi 5 and katakana 6. Each call also pays for the whole glossary, so with 10,000 English phrases, 20,000 short strings took 2.7 seconds, against 16 ms as one text.

### What was tried
All through a separate program that got the package by `stet add`, and isn't committed. Nothing else was wrong.
- README.md's two examples as they're written, and about 60 cases by hand, including bad marks and extreme offsets.
- 100,000 tangled texts, each with up to seven patterns that overlap and tie. The marks matched a plain model of the rules, and didn't change when the phrases and delimiters were reversed and doubled.
- Each of Unicode 14's 144,762 characters after a phrase, inside a token, and in place of each of a token's characters. Only the listed forms and 430 spaces and invisible characters were repaired.
- 563 real HTML, XML, SVG and Markdown files, of 45 MB in all. Each came back exactly, whole and in parts. Outside Markdown, every tag and comment that Python's HTML parser saw began in a span.
- 20,000 texts with their own marks in any order, longer keys and numbers of one to three digits. Their 276,000 parts had tokens respelled, moved, dropped and added, and `join` gave the text and the fallbacks that a separate model did.
- Five kinds of text that are built to make patterns slow, each at three sizes, up to 36 MB. The time grew in step with the size.
