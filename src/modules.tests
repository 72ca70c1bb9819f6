import ./samples

fn named(written: Str) -> Text {
  Modules(samples.namespaces()).parse(written)?.text else "invalid"
}

test named {
  "flag_icon"             => "Module:Flag icon"
  " module _: flag  icon" => "Module:Flag icon"
  ":Module:Cite#top"      => "Module:Cite"
  "Cite/sandbox"          => "Module:Cite/sandbox"
  "User:Ann"              => "Module:User:Ann"
  "Module:Module:Cite"    => "Module:Module:Cite"
  "100% Q&A ~~ v1./..a"   => "Module:100% Q&A ~~ v1./..a"
  "R&D team; a&;"         => "Module:R&D team; a&;"
}

test "a name that no page could have is refused" {
  written = each("", "Module:", "#top", ":Cite", "a|b", "a%20b", "a~~~", "../a", "a/.", "a&bogus;")
  expect named(written) == "invalid"
  expect named("a\u{fffd}") == "invalid" and named("a".repeat(256)) == "invalid"
}

fn invoked(written: Str) -> Text {
  Modules(samples.namespaces()).parse_invoked(written)?.text else "invalid"
}

test invoked {
  "flag_icon"   => "Module:Flag icon"
  "Module:Cite" => "Module:Module:Cite"
  "Template:T"  => "Module:Template:T"
  "/sandbox"    => "Module:/sandbox"
  ":Cite"       => "invalid"
  ""            => "invalid"
}

test "a name follows the wiki's own word for a module, and its rule for capitals" {
  modules = Modules([Namespace { id: 828, name: "Modul", aliases: ["MOD"], capitalizes: false }])
  expect modules.parse(each("cite", "Modul:cite", "mod:cite", "Module:cite"))?.text == "Modul:cite"
  expect modules.parse_invoked("cite")?.text == "Modul:cite"
}

test "a wiki needn't have modules for one to be named" {
  expect Modules([]).parse(each("cite", "module:cite"))?.text == "Module:Cite"
}
