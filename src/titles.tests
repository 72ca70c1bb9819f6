fn namespaces() -> Namespaces {
  Namespaces([
    Namespace { id: 0, name: "" },
    Namespace { id: 2, name: "Benutzer", has_subpages: true },
    Namespace { id: 10, name: "Vorlage", aliases: ["Template"] },
    Namespace { id: 100, name: "Wort", capitalizes: false },
  ])
}

fn called(written: Str, from: Str = "Berlin") -> Text {
  page = namespaces().parse(from, article_namespace) else panic("the test's page has a valid title")
  namespaces().parse_call(written, page)?.text else "invalid"
}

test called {
  "greet"                       => "Vorlage:Greet"
  "élan"                        => "Vorlage:Élan"
  " template _: info__box#Use " => "Vorlage:Info box"
  "a\u{a0}b\u{200e}"            => "Vorlage:A b"
  "Tom &amp; Jerry"             => "Vorlage:Tom & Jerry"
  "Q&notes"                     => "Vorlage:Q&notes"
  "Star Trek: Voyager"          => "Vorlage:Star Trek: Voyager"
  ":berlin"                     => "Berlin"
  ":benutzer:ann"               => "Benutzer:Ann"
  "wort:klein"                  => "Wort:klein"
  ""                            => "invalid"
  "Template:"                   => "invalid"
  "a|b"                         => "invalid"
  "a\nb"                        => "invalid"
}

test "a name is relative only where there are subpages" {
  expect called("/box", from: "Benutzer:Ann") == "Benutzer:Ann/box"
  expect called("../box", from: "Benutzer:Ann/draft") == "Benutzer:Ann/box"
  expect called("../", from: "Benutzer:Ann/draft") == "Benutzer:Ann"
  expect called("../box", from: "Benutzer:Ann") == "invalid"
  expect called("/box", from: "Berlin") == "Vorlage:/box"
}

test "a name has at most 255 bytes" {
  expect called("A".repeat(255)) != "invalid"
  expect called("A".repeat(256)) == "invalid"
}

test "only a namespace is split off" {
  expect Title { namespace: 10, text: "Vorlage:A:B" }.split() == ("Vorlage", "A:B")
  expect Title { namespace: 0, text: "A:B" }.split() == ("", "A:B")
}

test "an & only stands for another character if a whole name and a semicolon follow" {
  (name, sign) = each(("amp", "&"), ("not", "¬"), ("copy", "©"), ("times", "×"), ("eacute", "é"))
  rest = each("", "x", " x", "x;", "=1", "&")
  expect called("A&{name}{rest}") == "Vorlage:A&{name}{rest}"
  expect called("A&{name};{rest}") == "Vorlage:A{sign}{rest}"
}
