# shield
Translation services and grammar correctors tend to mangle code, tags and product names. This package swaps those spans for tokens before you send a text out, puts them back afterward, and tells you what was damaged.

Add it to a program with `stet add PATH/TO/THIS/FOLDER text/shield`.

```stet
import text/shield

fn main() {
  source = "Run `acme sync` to <b>back up</b> Acme Cloud."
  marks = shield.find_marks(source, [:between("`", "`"), :tags, :phrase("Acme Cloud")])
  shielded = shield.protect(source, marks)
  Console.print(shielded.text) // Run [ZQX1] to [ZQX2]back up[ZQX3] [ZQX4].

  // Send shielded.text to the service. Say that this is its reply.
  restored = shielded.restore("Lancez [zqx1] pour [ZQX2]sauvegarder[ZQX3] [ ZQX 4 ].")
  if restored.problems.is_empty() {
    Console.print(restored.text) // Lancez `acme sync` pour <b>sauvegarder</b> Acme Cloud.
  } else {
    for problem in restored.problems { Console.print(shielded.describe(problem)) }
  }
}
```

demo/main.stet also shows a reply that went wrong. Build it with `stet build demo/main.stet -o tmp/demo`, and run `tmp/demo`.

## Marking spans
`find_marks` searches from left to right, takes the longest match at each place, and doesn't look inside a match.

| Pattern | What it marks |
|-|-|
| `:phrase("Acme")` | That exact text, unless it's part of a longer word |
| `:between("<!--", "-->")` | From one delimiter through the next of the other |
| `:tags` | HTML or XML tags. An opening tag and its closing tag make a pair, and the text between them is still sent |

If you have a parser of your own, give `protect` your own marks, in any order: `:single(span)` or `:pair(opener, closer)`. A `shield.Span { start, end }` counts bytes, and leaves out `end`. `protect` fails with a `MarkError` if a span is empty, is out of range, splits a character or overlaps another, or if the pairs don't nest.

The same text and marks always get the same tokens. So if the reply comes to another process, call `protect` again there.

## Restoring
`restore` returns the `text`, its `problems`, and the spans whose tokens were `repaired`. A token is repaired if its case was changed, or if spaces were added inside it, including line breaks and no-break or zero-width spaces. Tokens may move. Any other damage is reported, and never guessed at.

| Problem | What happened | What the text has |
|-|-|-|
| `:missing(span)` | The token didn't come back | Nothing for that span |
| `:repeated(span, count)` | It came back more than once | The span, each time |
| `:closer_first(opener, closer)` | A closing tag landed before its opener | Both tags, as they landed |
| `:crossed(opener, opener)` | Two pairs no longer nest | All four tags, as they landed |
| `:invented(at, token)` | Its number was never given out | The token, as it came |
| `:garbled(at)` | It can't be read, as when it lost a bracket | What remains of it |

A span is a place in the original text, and `shielded.original(span)` is what's there. `at` is a byte offset in the restored text.

If your text already has the letters ZQX, or would with its spans cut out, the tokens get a longer key. All the numbers in one text have the same width, so a token that loses a digit can't pass for another.

There's no limit on size. Protecting 80 MB of text with four million spans takes about a second, and so does restoring it.

## What's proved
These hold for every call that returns.
- If `protect` accepts your marks, restoring its text untouched gives exactly the original, with no problems and no repairs.
- The tokens' key is nowhere in the original, in any case or spacing.
- A bracketed piece is read as a token only if its visible ASCII characters spell that token in some case, and no two tokens are spelled alike. One that differs only in case and ordinary spaces is always read as its token.
- Among the tokens that were found, each missing or repeated one is reported, and so is each closing tag that lands before its opener. Their order draws no complaint exactly if each came back once, each pair opens before it closes, and no two pairs cross.

## What's only tested
- Finding the tokens in a rewritten reply, putting the spans in their places, and passing on what the checks above report.
- Repairing other kinds of space, and reporting invented and garbled tokens.
- That `protect` accepts all good marks, and hides and pairs just the spans that you marked.
- `find_marks` and `describe`.
- That no call panics. `original` and `describe` check as they run that a span fits the text, and panic if it doesn't.
