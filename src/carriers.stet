// Decides whose usage lists have to be read.
//
// A page *carries* the template if calling that page may call the template. Not every user does. A
// much-used template may only show it in its documentation, and following all such lists would soon
// take in the whole wiki.
import ./sites { Site }
import ./snapshots { Entry }
import ./titles { Title }
import ./wikitext { Nodes }

// `waiting` has, for a page that isn't known to carry the template, the users that will if it does.
pub type Carriers {
  known: Set<Title> = Set(),
  unlisted: List<Title> = [],
  waiting: Map<Title, List<Title>> = Map(),
}

pub fn Carriers.new(template: Title) -> Carriers {
  var carriers = Carriers {}
  carriers.add(template)
  carriers
}

// Returns the carriers that have been found since the last call.
pub fn Carriers.take_unlisted(edit self) -> List<Title> { replace(edit @unlisted, []) }

// Takes account of a page that a usage list named.
pub fn Carriers.consider(edit self, site: Site, title: Title, entry: Entry) {
  callees = possible_callees(site, entry) else return @add(title)
  if callees.any(callee => @known.has(callee)) { return @add(title) }
  for callee in callees { @waiting.get_or_insert(callee, []).push(title) }
}

fn Carriers.add(edit self, title: Title) {
  var pending: List<Title> = [title]
  while pending.pop() is some(carrier) {
    if @known.has(carrier) { continue }
    @known.add(carrier)
    @unlisted.push(carrier)
    if @waiting.swap_remove(carrier) is some(users) { pending.append(users) }
  }
}

// Returns what a call of the page may call in turn, on any branch, or none if that could be
// anything.
fn possible_callees(site: Site, entry: Entry) -> Set<Title>? {
  page = match entry {
    :page(found) => found
    :missing | :not_wikitext => return Set()
    :unavailable(_) => return none
  }

  var search = Search { site, page: page.title }
  if page.redirect is some(target) { search.callees.add(target) }
  search.visit(page.included)
  if search.has_computed_name { none } else { search.callees }
}

type Search {
  site: read Site,
  page: read Title,
  callees: Set<Title> = Set(),
  has_computed_name: Bool = false,
}

fn Search.visit(edit self, nodes: Nodes) {
  for node in nodes.value {
    match node {
      :text(_) => {}
      :too_deep => @has_computed_name = true
      :opening(tag) => @visit(wikitext.parse(tag.attributes, :shown, @site.tags))
      :detached(content) => @visit(content)
      :unfamiliar(content) => @visit(content.nodes)
      :blank(blank) => {
        @visit(blank.name)
        if blank.default is some(default) { @visit(default) }
      }
      :call(call) => {
        @note_name(call)
        @visit(call.name)
        for part in call.parts {
          if part.name is some(name) { @visit(name) }
          @visit(part.value)
        }
      }
    }
  }
}

fn Search.note_name(edit self, call: wikitext.Call) {
  var name = ""
  is_whole = add_fixed_start(edit name, call.name)
  match @site.callee(name, not call.parts.is_empty(), @page) {
    :function(_, some(_)) => {}
    _ if not is_whole or titles.is_relative(name.trim()) => @has_computed_name = true
    :template(title) => @callees.add(title)
    :function(_, none) | :invalid => {}
  }
}

// Adds as much of a name as is the same in every call, and returns whether that's all of it. The
// blank with no name is an idiom for its default, as in `{{{{{|safesubst:}}}Greet}}`.
fn add_fixed_start(edit name: Text, nodes: Nodes) -> Bool {
  for node in nodes.value {
    match node {
      :text(text) => name.add(text)
      :opening(_) => {}
      :unfamiliar(content) => if not add_fixed_start(edit name, content.nodes) { return false }
      :blank(blank) if blank.name.value.is_empty() => {
        if not add_fixed_start(edit name, blank.default else return false) { return false }
      }
      else => return false
    }
  }

  true
}
