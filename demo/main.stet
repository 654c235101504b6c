// Shields a sentence, and restores two translations of it: a rough one, and a broken one.
import shield { Shielded }

const source = "Run `acme sync` to <b>back up</b> Acme Cloud."

// These stand in for what a translation service might send back.
const rough_reply = "Führen Sie [zqx1] aus, um [ ZQX 4 ] zu [ZQX2]sichern[ZQX3]."
const broken_reply = "Pour [ZQX3]sauvegarder[ZQX2] [ZQX4], lancez [ZQX7]."

fn show(shielded: Shielded, reply: Str) {
  restored = shielded.restore(reply)
  Console.print("\nreply:    {reply}")
  if restored.problems.is_empty() { Console.print("restored: {restored.text}") }
  for span in restored.repaired { Console.print("repaired: {shielded.original(span)}") }
  for problem in restored.problems { Console.print("problem:  {shielded.describe(problem)}") }
}

fn main() {
  marks = shield.find_marks(source, [:between("`", "`"), :tags, :phrase("Acme Cloud")])
  shielded = shield.protect(source, marks)
  Console.print("original: {source}")
  Console.print("sent:     {shielded.text}")

  show(shielded, rough_reply)
  show(shielded, broken_reply)
}
