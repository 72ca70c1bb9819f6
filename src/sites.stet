// What differs from one wiki to another: its namespaces, its tags, its language and its words for
// things.
import unicode
import ./modules { Modules }
import ./titles { Namespaces, Title }

pub data Site {
  namespaces: Namespaces,
  modules: Modules,
  tags: Set<Text>,
  words: Words,
  language: Text?,
}

// One of MediaWiki's magic words. `id` is the same on every wiki, and `aliases` is what people
// write.
pub data Word {
  id: Text,
  aliases: List<Text>,
  is_case_sensitive: Bool = false,
  is_function: Bool = false,  // it's written `{{name:…}}` or `{{#name:…}}`
  is_variable: Bool = false,  // it's written `{{NAME}}`
}

pub type Words { by_id: Map<Text, Word>, functions: Spellings, variables: Spellings }

// The id of the word that each spelling stands for.
type Spellings { exact: Map<Text, Text> = Map(), lower_case: Map<Text, Text> = Map() }

fn Spellings.add(edit self, word: Word, spelling: Str) {
  if word.is_case_sensitive {
    @exact[spelling] = word.id
  } else {
    @lower_case[unicode.lower(spelling)] = word.id
  }
}

fn Spellings.id(self, written: Str) -> Text? {
  @exact.get(written) else @lower_case.get(unicode.lower(written))
}

pub fn Words.new(all: [Word]) -> Words {
  var functions = Spellings {}, variables = Spellings {}
  for word in all {
    for alias in word.aliases {
      if word.is_function { functions.add(word, alias.trim_prefix("#").trim_suffix(":")) }
      if word.is_variable { variables.add(word, alias) }
    }
  }

  Words { by_id: Map.of(all, word => (word.id, word)), functions, variables }
}

// Returns the function's id, with a # if it was written with one.
fn Words.function(self, written: Str) -> Text? {
  bare = written.strip_prefix("#") else return @functions.id(written)
  "#{try @functions.id(bare)}"
}

pub fn Words.is_variable(self, id: Str) -> Bool { @by_id.get(id)?.is_variable else false }

// Returns what follows the word `id`, if `text` begins with it.
pub fn Words.strip(self, id: Str, text: Str) -> Str? {
  from text

  word = try @by_id.get(id)
  var longest: Size? = none
  for alias in word.aliases {
    start = text.first_chars(alias.char_count())
    is_match = if word.is_case_sensitive {
      start == alias
    } else {
      unicode.equals_no_case(start, alias)
    }

    if is_match { longest = max(longest else 0, start.size) }
  }

  text[(try longest)..]
}

// Returns the page that `text` redirects to, as in `#REDIRECT [[Template:Greet]]`.
pub fn Site.redirect_in(self, text: Str) -> Title? {
  rest = try @words.strip("redirect", text.trim_start())
  link = try rest.trim_start().trim_prefix(":").trim_start().strip_prefix("[[")
  (inside, some(_)) = link.cut_text("]]") else return none
  written = inside.cut('|').0
  @namespaces.parse(written.percent_decode() else "{written}", titles.article_namespace)
}

// What a call's name refers to. A function's `first` is what follows its colon. A variable, such as
// PAGENAME, is a function without one.
pub type Callee = template(Title) | function(id: Text, first: Text?) | invalid

// `page` is the page that's being shown.
pub fn Site.callee(self, written: Str, has_parts: Bool, page: Title) -> Callee {
  var name = written.trim()

  // These only differ from a plain call when a page is saved, or in the wiki's own messages.
  name = (@words.strip("safesubst", name) else name).trim()
  for prefix in ["msg", "raw"] { name = @words.strip(prefix, name) else name }

  for prefix in ["subst", "msgnw"] {
    if @words.strip(prefix, name) is some(rest) { return :function(prefix, rest) }
  }

  if not has_parts and @words.variables.id(name) is some(id) { return :function(id, none) }
  if name.cut(':') is (before, some(first)) and @words.function(before) is some(id) {
    return :function(id, first.trim())
  }

  :template(@namespaces.parse_call(name, page) else return :invalid)
}
