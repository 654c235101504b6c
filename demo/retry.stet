// Sends a page in parts to a service that makes mistakes, and retries the parts that fall back.
import shield

const page = "<p>Tap <b>Save</b>. Then quit.</p><p>Bye.</p>"

// This stands in for a translation service. On the first attempt, it loses one token and times out
// on another part.
fn translate(text: Str, attempt: Int) -> Text? {
  Console.print("attempt {attempt}: {text}")
  if attempt > 1 { return text.upper_ascii() }
  if text.contains("Bye") { none } else { text.upper_ascii().replace("[ZQX3]", "") }
}

fn main() {
  split = shield.protect(page, shield.find_marks(page, [:tags])).split(30)

  // With no replies yet, every part is listed as unanswered.
  var replies = List<Text?>.filled(split.parts.size, none)
  var joined = split.join(replies)
  for attempt in 1..=3 {
    for fallback in joined.fallbacks {
      for problem in fallback.problems { Console.print(split.shielded.describe(problem)) }
      replies[fallback.index] = translate(split.parts[fallback.index].text, attempt)
    }

    joined = split.join(replies)
  }

  Console.print(joined.text)
}
