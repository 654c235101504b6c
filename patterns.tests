// Shows what's found as a list of texts, with a pair's two tags joined by an ellipsis.
fn found_in(source: Str, patterns: [Pattern]) -> List<Text> {
  find(source, patterns).map(mark => match mark {
    :single(span) => "{source[span.start..span.end]}"
    :pair(a, b) => "{source[a.start..a.end]}…{source[b.start..b.end]}"
  })
}

const code: Pattern = :between("`", "`")

test "a phrase is found as a whole word, in its own case" {
  expect find("Go, Good, ergo, go, éGo, Go2, (Go)", [:phrase("Go")])
    == [:single(Span { start: 0, end: 2 }), :single(Span { start: 32, end: 34 })]
  expect found_in("用Go写, 微信支付", [:phrase("Go"), :phrase("微信")]) == ["Go", "微信"]
  expect found_in("C++17 on ASP.NET", [:phrase("C++"), :phrase(".NET")]) == ["C++", ".NET"]
}

test "the longest match wins, whatever the order of the patterns" {
  short: Pattern = :phrase("Acme")
  long: Pattern = :phrase("Acme Cloud")
  expect found_in("Acme Cloud, Acme Cloudy", [short, long]) == ["Acme Cloud", "Acme"]
  expect found_in("Acme Cloud, Acme Cloudy", [long, short]) == ["Acme Cloud", "Acme"]
  expect found_in("```a `b` c``` `d`", [code, :between("```", "```")]) == ["```a `b` c```", "`d`"]
}

expect found_in("`Acme` Acme", [:phrase("Acme"), code]) == ["`Acme`", "Acme"]
expect found_in("`a` and `Acme", [code, :phrase("Acme")]) == ["`a`", "Acme"]
expect found_in("a b", [:phrase(""), :between("", "b"), :between("a", "")]) == []

test "unclosed delimiters don't make the search slow" {
  expect find("(".repeat(300_000), [:between("(", ")")]) == []
}

test "whatever is found can be protected" (source: Str, patterns: [Pattern]) {
  _ = marks.arrange(source, find(source, patterns))
}
