// A small wiki's settings, for the other modules' tests.
import ./modules { Modules }
import ./sites { Site, Word, Words }
import ./snapshots { Page, Snapshot }
import ./titles { Namespace, Namespaces, Title }

pub fn namespaces() -> List<Namespace> {
  [
    Namespace { id: -1, name: "Special" },
    Namespace { id: 0, name: "" },
    Namespace { id: 2, name: "User", has_subpages: true },
    Namespace { id: 10, name: "Template", aliases: ["TM"], has_subpages: true },
    Namespace { id: 828, name: "Module", has_subpages: true },
  ]
}

pub fn words() -> List<Word> {
  var all: List<Word> = [
    Word { id: "redirect", aliases: ["#REDIRECT", "#WEITERLEITUNG"] },
    Word { id: "default", aliases: ["#default"], is_case_sensitive: true },
    Word { id: "if", aliases: ["if", "si"], is_function: true },
    Word { id: "subst", aliases: ["SUBST:", "ERS:"] },
  ]
  for id in ["safesubst", "msg", "msgnw", "raw"] {
    all.push(Word { id, aliases: ["{id.upper_ascii()}:"] })
  }

  for id in [
    "ifeq", "switch", "expr", "ifexpr", "iferror", "time", "ifexist", "invoke", "lst", "tag",
  ] {
    all.push(Word { id, aliases: [id], is_function: true })
  }

  for id in ["lc", "uc", "lcfirst", "ucfirst", "formatnum"] {
    all.push(Word { id, aliases: ["{id.upper_ascii()}:"], is_function: true })
  }

  for id in ["!", "=", "pagename", "fullpagename", "namespace", "currentyear"] {
    aliases: List<Text> = [id.upper_ascii()]
    all.push(Word {
      id,
      aliases,
      is_case_sensitive: true,
      is_variable: true,
      is_function: id.contains("name"),
    })
  }

  all
}

pub fn site() -> Site {
  Site {
    namespaces: Namespaces(namespaces()),
    modules: Modules(namespaces()),
    tags: Set.of(["gallery", "imagemap", "mapframe", "nowiki", "pages", "poem", "ref"]),
    words: Words(words()),
    language: "en",
  }
}

pub fn title(written: Str) -> Title {
  Namespaces(namespaces()).parse(written, 0) else panic("a test's titles are valid")
}

pub fn page(name: Str, text: Str) -> Frozen<Page> { Frozen.of(Page(site(), title(name), text)) }

// Template:Gone is known not to exist, and Template:Lost couldn't be fetched.
pub fn snapshot(pages: [(Str, Str)]) -> Snapshot {
  var fetched = Snapshot()
  for (name, text) in pages { fetched.add(title(name), :page(page(name, text))) }
  fetched.add(title("TM:Gone"), :missing)
  fetched.add(title("TM:Lost"), :unavailable("timed out"))
  fetched
}
