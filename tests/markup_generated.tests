// Writes well-formed markup, and expects `:tags` to find just the tags and pairs that were written.
import shield { Mark, Span }

// Each is an opening tag's name, and how its closer spells that. Names repeat, so that a tag that's
// misread takes another's partner.
const names = [
  ("a", "a"),
  ("A", "a "),
  ("h1", "H1"),
  ("x:a-b", "x:a-b\n"),
  ("scripture", "scripture"),
  ("style-x", "style-x"),
  ("noscript", "noscript"),
]

type Name = Int where 0 <= it < names.size

table Attribute | text: Str                 | is_unquoted: Bool {
  bare          | "hidden"                  | false
  empty         | `alt=""`                  | false
  quoted        | `href="/docs/"`           | false
  quoted_tags   | `title = "<b/> it's /"`   | false
  single_quoted | `title='a="/>'`           | false
  comment_start | `title="<!--"`            | false
  code_end      | `alt="</script></style>"` | false
  word          | "id=é"                    | true
  path          | "href=/docs/"             | true
  root          | "href = /"                | true
  query         | "href=/find?q=&in=docs/"  | true
}

data Start { name: Name, attributes: List<Attribute>, has_last_space: Bool }

// What a comment, a script or a style may hold. None begins with > or ->, so no run of them ends a
// comment.
const fillers = [
  "<a>", "</a>", "</h1>", "<a x=\"", "'", "<!--", "--", "é > ", "--!>", "\n",
  "<script>", "<style>", "</scripts>", "</style-x>",
]

type Filler = Int where 0 <= it < fillers.size

fn filling(picks: [Filler]) -> Text { picks.map(pick => fillers[pick]).join("") }

// Each also has something that would end a comment or the other element, but doesn't end this one.
table Code     | opener: Str | decoy: Str  | closer: Str {
  script       | "<script"   | "</style>"  | "</script>"
  upper_script | "<SCRIPT"   | "-->"       | "</sCript\n>"
  style        | "<style"    | "</script>" | "</STYLE >"
  mixed_style  | "<Style"    | "-->"       | "</style>"
}

type Step =
  | open(Start)
  | self_close(Start)
  | close
  | prose
  | comment(List<Filler>)
  | code(Code, Attribute, List<Filler>)

// Returns the tag without its > or />.
fn Start.text(self) -> Text {
  attributes = @attributes.map(attribute => " {attribute.text}").join("")
  "<{names[@name].0}{attributes}{if @has_last_space { " " } else { "" }}"
}

fn write(edit source: Text, tag: Str) -> Span {
  source.add(tag)
  Span { start: source.size - tag.size, end: source.size }
}

test "the tags of well-formed markup are found and paired as they were written" (steps: [Step]) {
  var source = "", open = List<(Name, Span)>(), expected = List<Mark>()
  for step in steps + List.filled(steps.size, Step.close) {
    match step {
      :open(start) => open.push((start.name, write(edit source, start.text() + ">")))
      :self_close(start) => {
        // HTML takes a slash that touches an unquoted value for part of it.
        end = if start.attributes.last()?.is_unquoted == true { " />" } else { "/>" }
        expected.push(:single(write(edit source, start.text() + end)))
      }
      :close => {
        (name, opener) = open.pop() else continue
        expected.push(:pair(opener, write(edit source, "</{names[name].1}>")))
      }
      :prose => source.add(`1 < 2, it's x="é/>`)
      :comment(picks) => expected.push(:single(write(edit source, "<!--{filling(picks)}-->")))
      :code(code, attribute, picks) => {
        whole = "{code.opener} {attribute.text}>{code.decoy}{filling(picks)}{code.closer}"
        expected.push(:single(write(edit source, whole)))
      }
    }
  }

  found = shield.find_marks(source, [:tags])
  expect found.size == expected.size and expected.all(mark => found.has(mark))
}
