# shield
Translation services and grammar correctors tend to mangle code, tags and product names. This Stet package swaps those for tokens such as `[ZQX1]` before you send a text out, puts them back when the reply comes, and tells you what was damaged.

## Getting started
In your program's folder, run `stet add PATH/TO/THIS/FOLDER text/shield`. Then put this in src/main.stet, and run it with `stet run src/main.stet`.

```stet
import text/shield

fn main() {
  source = "Run `acme sync` to <b>back up</b> Acme Cloud."
  marks = shield.find_marks(source, [:between("`", "`"), :tags, :phrase("Acme Cloud")])
  shielded = shield.protect(source, marks)
  Console.print(shielded.text)

  // Send shielded.text to the service. Say that this is its reply.
  restored = shielded.restore("Lancez [zqx1] pour [ZQX2]sauvegarder[ZQX3] [ ZQX 4 ].")
  if restored.problems.is_empty() {
    Console.print(restored.text)
  } else {
    for problem in restored.problems { Console.print(shielded.describe(problem)) }
  }
}
```

It prints the text to send, and then the restored reply:

```text
Run [ZQX1] to [ZQX2]back up[ZQX3] [ZQX4].
Lancez `acme sync` pour <b>sauvegarder</b> Acme Cloud.
```

Only use a restored text if it has no problems. To see a reply that went wrong, run `stet run demo/main.stet` in this folder. If your text is too long for one request, you can [send it in parts](#sending-a-long-text-in-parts).

## What you can rely on
Stet's prover has proved these for every text and every reply:
- A text that comes back untouched is restored exactly.
- A token is only ever replaced by what it stands for.
- You're told of each token that's missing, repeated or invented. If two tags were marked as a pair, you're told when the closing tag lands first.
- If you send a text in parts, everything that you marked is put back exactly once, whatever the replies.

Finding what to mark, including which tags make a pair, is only tested. So are the choice of where a part ends, the wording of messages, and speed. [The full account](#whats-proved) is at the end.

The package checks a reply's tokens, and not its meaning. A reply that drops your sentences, or adds markup of its own, can have no problems. The [limits](#limits) list what else it can miss.

## Terms
- A *span* is a stretch of the original text. A `shield.Span { start, end }` counts bytes, and leaves out `end`. `shielded.original(span)` returns what's there.
- A *mark* asks for a single span, or a pair of them, to be protected.
- A *pair* is an *opener* and a *closer*, such as `<b>` and `</b>`. The text between them is still sent. The opener has to come first, and two pairs mustn't *cross*, as they do in `<b><i></b></i>`. Pairs that don't cross are said to *nest*.
- A *loose pair* has to open before it closes too, but may cross any other. On this page, "pair" includes loose ones, except where pairs are said to cross or to nest.
- A *token* stands for one span. It's a key and a number in square brackets. All the numbers in one text have as many digits, so a token that loses a digit can't pass for another.
- The *key* is the letters in a token, which are usually `ZQX`.
- A *space* is any of Unicode's white space or invisible (default ignorable) characters. That includes line breaks, and no-break, full-width and zero-width spaces.
- A *blank* is only an ASCII space, tab, carriage return or line feed.
- A text has *words* if it has anything but tokens and spaces, even a lone `!`.
- An *accent* is a combining mark that isn't invisible, a half-width voicing mark (U+FF9E, U+FF9F), or a vowel or final consonant of decomposed Korean (U+1161 to U+11FF).
- A change of *width* swaps an ASCII letter, digit or square bracket for a full-width form, in the table under [Restoring a reply](#restoring-a-reply).

## Finding marks
`find_marks(source, patterns)` searches from left to right, takes the longest match at each place, and doesn't look inside a match.

| Pattern | What it marks |
|-|-|
| `:phrase("Acme")` | That exact text, unless it's part of a longer word, or begins or ends between a character and its accent |
| `:between("\{\{", "}}")` | From one delimiter through the next of the other |
| `:tags` | HTML or XML tags, in pairs where they belong together. A comment, a script or a style is one single span |

`:tags` follows these rules:
- A closing tag pairs with the nearest open tag of its name, in any case. Tags that are still open between the two are left over, so these pairs always nest.
- Of the tags left over, from left to right, each closing tag makes a loose pair with the nearest earlier opening tag of its name that isn't taken yet, as `<i>` and `</i>` do in `<b><i>x</b></i>`. A tag that closes itself is never in a pair.
- A comment runs from `<!--` through the next `-->`. As in HTML, `<!-->` and `<!--->` are whole comments.
- A script or a style runs from an opening tag whose whole name is `script` or `style` through the first closing tag of that name, both in any case. Quotes, comments and other tags between the two mean nothing.
- A tag inside a comment, a script or a style never pairs with anything.
- A comment that never closes is ordinary text. A `script` or `style` tag that closes itself, or has no closing tag after it, is protected alone. What follows either is searched as usual, so its code is sent.
- Declarations, such as `<!DOCTYPE html>` and `<?xml …?>`, and the markers `<![CDATA[` and `]]>` are ordinary text, and are sent. Tags between those markers are found and paired like any others. To keep such a section whole, add `:between("<![CDATA[", "]]>")`.

## Protecting a text
`protect(source, marks)` swaps each marked span for a token. If you have a parser of your own, you can give it your own marks, in any order: `:single(span)`, `:pair(opener, closer)` or `:loose_pair(opener, closer)`. It fails with a `MarkError` if a span is empty, is out of range, splits a character or overlaps another, or if a pair is reversed or crosses another.

If your text already has `ZQX` in any case, spacing or width, or would with its spans cut out, the tokens get a longer key. The same text and marks always get the same tokens. So if the reply comes to another process, call `protect` again there.

## Restoring a reply
`shielded.restore(reply)` returns the `text`, its `problems`, and the spans whose tokens were `repaired`. Tokens may move. They're sent in ASCII, and are repaired if they come back in any mix of these forms:

| What changed | What's repaired | Example |
|-|-|-|
| Case | Either case | `[zqx1]` |
| Spacing | Spaces added inside the token | `[ ZQX 1 ]` |
| The opening bracket's width | `［` (U+FF3B) or `【` (U+3010) | `【ZQX1]` |
| The closing bracket's width | `］` (U+FF3D) or `】` (U+3011). The two brackets needn't match | `［ZQX1】` |
| A letter's width | U+FF21 to U+FF3A, and U+FF41 to U+FF5A | `[ＺｑX1]` |
| A digit's width | U+FF10 to U+FF19 | `[ZQX１]` |

A token with any other damage, such as `（ZQX1）`, `「ZQX1」` or `[ZQX①]`, is never guessed at. Its span is reported as missing, unless another copy came back. Everything but the restored tokens is kept as it came, and is never narrowed to ASCII.

| Problem | What happened | What the text has |
|-|-|-|
| `:missing(span)` | The token didn't come back | Nothing for that span |
| `:repeated(span, count)` | It came back more than once | The span, each time |
| `:closer_first(opener, closer)` | A closer landed before its opener | Both tags, as they landed |
| `:crossed(opener, opener)` | Two pairs no longer nest | All four tags, as they landed |
| `:invented(at, token)` | Its number was never given out, or in a part's reply, isn't one of that part's | The token, as it came |
| `:garbled(at)` | It can't be read, as when it lost a bracket | What remains of it |

`at` is a byte offset in the restored text. `shielded.describe(problem)` puts a problem into a sentence.

## Sending a long text in parts
Services limit the size of a request, and one lost token spoils a whole reply. `split` cuts a shielded text into parts, so that you only have to retry the damaged ones.

```stet
import text/shield

// This stands in for the service. A real one returns none if no reply comes.
fn translate(text: Str) -> Text? { text.upper_ascii() }

fn main() {
  source = "<p>Tap <b>Save</b>. Then quit.</p>"
  split = shield.protect(source, shield.find_marks(source, [:tags])).split(30)

  // With no replies yet, every part is listed as unanswered.
  var replies = List<Text?>.filled(split.parts.size, none)
  var joined = split.join(replies)
  for _ in 0..3 {
    for fallback in joined.fallbacks {
      replies[fallback.index] = translate(split.parts[fallback.index].text)
    }

    joined = split.join(replies)
  }

  Console.print(joined.text)
}
```

It prints `<p>TAP <b>SAVE</b>. THEN QUIT.</p>`. demo/retry.stet runs the same loop with a service that makes mistakes.

### Splitting
`shielded.split(limit)` returns the `parts` in order. Each has the `text` to send, whose tokens are numbered as in the whole text, and the `range` of the original that it stands for. The limit counts bytes of the text to send. The call fails with `LimitTooSmall` if the limit is below 1, or if one of the tokens or characters won't fit. The same text, marks and limit always give the same parts.

A part neither begins nor ends with a blank. It takes all the rest if that fits. Otherwise it ends at the last place that fits, of the first of these kinds that has one:
1. At a sentence's end. That's after a `.`, `!` or `?` and the closers that directly follow it, if a blank or a token comes next. After `。`, `！` or `？`, anything may come next. A loose pair's closer doesn't count as a closer here, so loose pairs never change where parts end.
2. Before a run of blanks that has a line feed.
3. Before any blank.
4. Anywhere but inside a character or a token. A place that's directly before an accent is only used if no other fits.

A stretch that has only tokens and blanks isn't a part, and isn't sent.

### Checking one reply
`split.check(index, reply)` restores the reply to `parts[index]` alone, and returns what `restore` does. Spans are places in the whole original, and offsets count in this part's restored text. A pair may open in one part and close in another, and a crossing is reported as it would be if every other part came back untouched.

Only the part's own tokens can be missing or repeated. Any other token is `:invented`, and `split.shielded.describe` says whether it "belongs elsewhere in the text" or "was never given out".

### Joining
`split.join(replies)` takes a reply, or none, for each part, and fails with `WrongReplyCount` otherwise. Each part has one of three fates:
- It's *unanswered* if its reply is none, empty or all blanks. It's also unanswered if its reply has no problems, but has no words though the part does.
- It's *damaged* if it has any other reply with a problem.
- Otherwise it's *kept*, and its restored reply takes its place.

The call returns the whole `text`, in which the unanswered and damaged parts fall back to the original. Those are listed in order in `fallbacks`, each with its `index`, `is_unanswered` and `problems`. An unanswered part has no problems. Whatever lies outside the parts is put back exactly.

## Speed
There's no limit on size. Protecting 80 MB of text with four million spans takes about a second, and so does restoring it. Splitting it into a million parts, checking each and joining them takes about two seconds. `find_marks` slows down in step with the number of patterns that begin with the same byte, so 10,000 Chinese phrases take about a second for each megabyte.

## Limits

### When finding phrases
- **Letters without case don't make a word.** A phrase is part of a longer word only where a digit or a letter that has case meets another. So a name is found in Chinese text, which has no spaces, but `שלומי` is also found inside `שלומית`. A symbol never makes a longer word, even if it has case, so `Acme` is found in `AcmeⓇ`.
- **A soft hyphen ends a word.** `Go` is found in `Go\u{ad}pher`.
- **A phrase is missed where it touches a code that ends in a letter,** even a protected one. `Acme` isn't found after the terminal color in `\u{1b}[1mAcme`, nor `%d` in `%dMB`.
- **A phrase has to match byte for byte.** `Acme Cloud` isn't found across a line break or a no-break space, nor `Café` where its accent is written separately.
- **A large glossary is slow.** 10,000 Russian, Arabic, Hindi or katakana phrases take 4 to 6 seconds for each megabyte. Each call also pays for the whole glossary, so many short texts take far longer than one long one.

### When finding tags and delimiters
- **A tag's name begins with an ASCII letter.** `:tags` sends `<élève>`, `<Документ>` and `<_id>` as prose. Give `protect` your own marks for those.
- **Prose that has a tag's form is taken for one,** even over whole paragraphs. `If a<b, stop.\n\nMore.\n\n> quote` is sent as `If a[ZQX1] quote`.
- **Code in a tag can be sent.** `<button onClick={() => go()}>` is sent as `[ZQX1] go()}>`, and `<a <?php echo $x ?> href="x">` is sent whole. So is Markdown code in double backticks, with the pattern for single ones.
- **One stray delimiter swaps prose and code from there on.** With the pattern for backticks, ``Don`t run `ls`.`` is sent as ``Don[ZQX1]ls`.``
- **A delimiter can end inside a tag,** which then has no partner. With `:tags` and `:between("$", "$")`, `5$ <a href="?$top=1">go</a>` is sent as `5[ZQX1]top=1">go[ZQX2]`, and the `</a>` can come back first unreported.
- **Only `:tags` finds pairs.** With `:between("\{%", "%}")`, `{% if a %}x{% endif %}` can come back as `{% endif %}x{% if a %}`. An `<li>` with no closing tag can leave its `<ul>`.

### When restoring a reply
- **Only changed case, added spaces and the full-width forms above are repaired.** A token that lost a bracket or a digit isn't restored, even if its span is the only one that's missing.
- **A space that's added outside a token's brackets is kept,** since the translation may need it. So `[ZQX1] bold [ZQX2]` gives `<b> bold </b>`, with no problems.
- **The search for a token's remains can miss some, and can raise a false alarm.** An extra `Z QX9]` or `[ZX2]` stays in the text unreported, while the prose `[Z轴与Q值和X轴]` or `【Z轴与Q值和X轴】` in a reply is reported as garbled.
- **Every copy of a repeated token is restored.** A 60 KB reply that repeats the token of a 100 KB span grows to 1 GB, even in `join`, which then discards it. So limit the size of a reply that you don't trust.
- **A pair with a repeated tag isn't checked for crossing.** `<a><b></a></b><a></a>` is only reported as repeated, so if you accept repeats, you may get crossed tags.
- **A pair may leave its parent, or move into another pair.** `<ul><li></li></ul>` can come back as `<li><ul></ul></li>`, with no problems.
- **Words can leave their pair.** `<a>Click</a> here` can come back as `<a></a>Cliquez ici`, with no problems.
- **Markup that the service writes isn't checked.** A reply can add a `<!--` or a `</b>` of its own, with no problems.

### When splitting and joining
- **A sentence's end is a simple guess.** A part can end in the middle of `Dr. Lee`.
- **A part can begin with the last one's closing quote.** At limit 30, `他说：“你好。”然后走了。` is cut before the `”`.
- **No space is added between parts.** If `你好。再见了朋友们` is sent in three parts, the replies `"Hello. "`, `"Bye"` and `"all"` join to `Hello. Byeall`.

## What's proved
These rules are about the spans and pairs that you give `protect`. Tags that aren't marked as a pair may come back in any order.

`protect` keeps these rules for any text and marks:
- It refuses your marks in exactly the cases given above, and the `MarkError` names spans that do have that fault.
- It swaps each span that you marked for one token, changes nothing else, and pairs just the spans that you paired, loosely or not as you did.
- The key is nowhere in the original, in any case, spacing or width. Nor is it in the original with its spans cut out, so dropping or moving tokens can't make your text spell one.
- No two tokens are spelled alike, and they're all the same length.

`restore` keeps these for any reply:
- An untouched text gives exactly the original, with no problems and no repairs.
- Wherever a token is, it's replaced by its own span, with any mix of changed case, changed width and spaces added inside it. Nothing else is taken for a token or changed, not even full-width prose. `repaired` lists just the tokens that weren't spelled as they were sent.
- Each missing, repeated or invented token is reported, and so is each pair whose closer lands before its opener. If every token came back once and some pairs cross, a crossing is reported.
- Each `:missing`, `:repeated`, `:closer_first` or `:crossed` that's listed really happened, to the spans that it names.
- A token that can't be read is reported as garbled if it still begins with its bracket and its key. So is the key when it's outside any token, with no spaces inside it. Both hold in any case and width.
- There are no problems exactly if each token came back once, each pair opens before it closes, no two pairs cross, and nothing is invented or garbled.
- The prose between tokens can't spoil a good reply unless it spells the key, in any case or width. Spaces and other characters outside visible ASCII are skipped, so `Z轴Q值X` spells it. No stretch of your own unmarked text does.

`split` keeps these for any text, marks and limit:
- It refuses the limit in exactly the cases given above.
- Each part fits the limit, neither begins nor ends with a blank, and is the shielded form of its range. The parts are in order, and don't overlap or cut a token or a character.
- Everything but spans and blanks is in some part.

`check` keeps these for any reply:
- Each of the part's own tokens is replaced by its span, and nothing else is changed. Any other token is reported as invented. An untouched part gives exactly its range of the original, with no problems and no repairs.
- There are no problems exactly if the part's own tokens meet `restore`'s conditions, and nothing is invented or garbled. Pairs are judged as if the other parts came back untouched.

`join` keeps these for any replies:
- It refuses them exactly if their number is wrong.
- Each part is kept, unanswered or damaged exactly as given above, so no other part's reply matters. Those that aren't kept are listed in order, and a damaged one has at least one problem.
- The text is the original, with each kept part swapped for its restored reply. It has each of your spans restored exactly once, and every pair opens before it closes and nests.
- A part that has words is never swapped for only spans and spaces.
- If each part comes back untouched or not at all, you get exactly your original, and only those that didn't come back are listed.

None of these five calls panics or runs forever, as long as there's enough memory and `check` is given the index of a part.

The proofs assume what Stet's standard library and its `unicode` package claim. They can't cover a service that writes a token's exact form by itself, since nothing tells that from the token. To see the claims, run `stet prove --list-claims`.

## What's only tested
- Nearly all of `find_marks` is only tested. That includes which tags it pairs, loosely or not, where a phrase may begin and end, that comments, scripts and styles are kept whole, that `protect` accepts what it finds, and that it doesn't panic. Just two things are proved: there are no pairs without `:tags`, and the shortcuts that keep it fast on unclosed markup never change where a tag, comment, script or style ends.
- When a reply has problems, tests check that each `:invented` or `:garbled` that's listed is real, that no problem is listed twice, and that a crossing is still listed when other tokens are missing or repeated.
- Tests check that a reply in any mix of widths has exactly the problems that it would in ASCII, at the matching offsets. They also check that no other character turns into a letter of the key, in either width, when its case is changed.
- A slow model of the rules checks which of the places that fit a part ends at, including that it avoids those before an accent, and that a stretch of only tokens and blanks isn't a part.
- Tests check which problems `check` lists when a part's own tokens are missing, repeated or misplaced, and that `join` lists the same ones.
- Tests check `describe`, the wording of the failures, and the numbers in a `LimitTooSmall` or a `WrongReplyCount`.
- Two scripts try large texts, and others that are built to be slow. test/large.stet runs 80 MB and a reply with four million full-width tokens, and test/many_parts.stet runs a million parts.

## What's checked at run time
`original` and `describe` check that the span you give them fits the text, and panic if it doesn't. `check` panics if there's no part with that index.

## Working on the package
The calls above are in shield.stet and parts.stet. Claims sit beside the code, and most of their lemmas are in proofs/. A module's own tests are in the .tests file of its name, and those in tests/ use only what a caller can. To check a change, run `stet prove --thorough` and then `stet test --thorough --scripts`.
