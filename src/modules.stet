// The names of Lua modules. A module is a page, but its name never leads out of its namespace.
import ./titles { Namespace, Namespaces, Title }

const module_namespace = 828  // This is the same on every wiki that has Lua.
const english_name = "Module"

// `namespaces` has only the modules' own, so that any other prefix is part of a name.
pub type Modules { namespaces: Namespaces }

pub fn Modules.new(all: [Namespace]) -> Modules {
  own = all.first_where(namespace => namespace.id == module_namespace)
    else Namespace { id: module_namespace, name: english_name }
  Modules { namespaces: Namespaces([Namespace { ..own, aliases: own.aliases + [english_name] }]) }
}

// Reads a name with or without "Module:". Returns none if no page could have it.
pub fn Modules.parse(self, written: Str) -> Title? {
  title = try @namespaces.parse(written, module_namespace)
  if is_refused(title.split().1) { none } else { title }
}

// Returns the module that `{{#invoke:written}}` runs. The wiki adds the prefix, even if it has one.
pub fn Modules.parse_invoked(self, written: Str) -> Title? { @parse("{english_name}:{written}") }

const hex_digits = ascii_set("0123456789abcdefABCDEF")

// The wiki says which other titles it refuses as they're fetched, but a module never is.
fn is_refused(name: Str) -> Bool {
  name.contains("~~~")
    or name.contains("\u{fffd}")
    or name.split('/').any(step => step is "." | "..")
    or (name.cut('%').1 is some(rest)
      and rest.split('%').any(code => code.skip(0, hex_digits) >= 2))
    or (name.cut('&').1 is some(rest) and rest.split('&').any(code => begins_reference(code)))
}

// `text` follows an `&`.
fn begins_reference(text: Str) -> Bool {
  (word, some(_)) = text.cut(';') else return false
  not word.is_empty() and word.bytes.all(byte => byte.is_letter() or byte.is_digit() or byte > 127)
}
