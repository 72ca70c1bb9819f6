// Expands a page's templates as MediaWiki does, from the pages that have been fetched so far.
part functions

import unicode
import ./arithmetic
import ./errors
import ./numbers
import ./origins { Function }
import ./outputs { Fingerprint, Output }
import ./readers { Given, Readable, Values }
import ./sites { Site }
import ./snapshots { Page, View }
import ./supplied { Reads, Route }
import ./titles { Title }
import ./unknowns { cleaned, is_known, separator }
import ./wikitext { Blank, Call, Node, Nodes, Part }

// Each is a chain of calls that ends where it began.
pub type Loops = Set<List<Title>>

// Something that wasn't run and could itself call the template, so that the same text may hide a
// change.
pub type BlindSpot = lua(Title) | other(Text)

// A page's expanded text, and what was met on the way to it.
pub data Expansion {
  output: Output = Output(""),
  readable: Readable = Map(),
  reads: Reads = Map(),
  loops: Loops = Set(),
  blind_spots: Set<BlindSpot> = Set(),  // in the order that they were met

  // Each of these may cast doubt on "unchanged", for the `comparison.Reason` of the same name.
  missing_name: Title? = none,      // the first name that it called and found no page for
  guessed_tags: Set<Text> = Set(),  // the unfamiliar tags whose contents it altered by expanding
  calling_tag: Text? = none,        // the first tag that may have a call in its attributes
  unfamiliar_tag: Text? = none,     // the first unfamiliar tag, even an empty one
}

pub type Obstacle = too_deep | too_large | unavailable(Title, reason: Text)

// `:needs` asks for pages to be fetched, and the expansion to be tried again. `:blocked` has the
// loops that were met, which may not be all.
pub type Outcome = expanded(Expansion) | needs(Set<Title>) | blocked(Obstacle, Loops)

const no_loops: Loops = Set()

pub fn Outcome.loops(self) -> read Loops {
  match self {
    :expanded(done) => done.loops
    :blocked(_, met) => met
    :needs(_) => no_loops
  }
}

// A few lines of templates can multiply without end. These limits are meant to admit what MediaWiki
// does by default, which is 2 MiB of included text, and a million nodes at two or more for a call.
const max_text_bytes = 8 << 20
const max_work = 256 << 20  // A byte of text costs 1.
const work_per_node = 16
const work_per_call = 384

const max_redirects = 2  // MediaWiki includes a third redirect as text.

// `nodes` is the text of `page`, read as it's shown. The contents of unfamiliar tags are expanded,
// except for `verbatim_tag`'s.
pub fn expand(
  site: Site,
  view: View,
  page: Title,
  nodes: Nodes,
  verbatim_tag: Str? = none,
) -> Outcome {
  var expander = Expander { site, view, page, verbatim_tag }
  output = expander.expand(nodes, page_frame) catch obstacle {
    // An obstacle may lie on a branch that the missing pages will rule out.
    if not expander.needed.is_empty() { return :needs(expander.needed) }
    return :blocked(expander.lack else obstacle, expander.met.loops)
  }

  if not expander.needed.is_empty() { return :needs(expander.needed) }
  if expander.lack is some(obstacle) { return :blocked(obstacle, expander.met.loops) }
  :expanded(Expansion { ..take expander.met, output })
}

// One call of a template. `caller` is the frame that its arguments are expanded in, and
// `position` is where the call is in that frame's text. `fingerprint` is set once all its arguments
// have been read.
type Frame {
  template: Title?,
  caller: FrameId?,
  is_template: Bool = false,  // whether it's a call of the one that's previewed
  position: Int = 0,
  arguments: Arguments = Map(),
  fingerprint: Fingerprint? = none,
}

type FrameId = Size
const page_frame = 0

// An argument is only expanded when it's first read, and `value` then keeps the result.
type Argument { nodes: Nodes, is_named: Bool, value: Output? = none }
type Arguments = Map<Text, Argument>

type Expander {
  site: read Site,
  view: read View,
  page: read Title,
  verbatim_tag: Str?,
  frames: List<Frame> = [Frame { template: none, caller: none }],
  depth: Int = 0,
  work: Int = 0,
  needed: Set<Title> = Set(),
  lack: Obstacle? = none,         // the first page that it needed and can't have
  invoked: Set<Text> = Set(),     // the modules' names as written, so that each is only parsed once
  met: Expansion = Expansion {},  // all but its output, which comes last
}

fn Expander.spend(edit self, work: Int) {
  @work += work
  if @work > max_work { fail Obstacle.too_large }
}

fn Expander.expand(edit self, nodes: Nodes, frame: FrameId) -> Output {
  if @depth > wikitext.max_nesting { fail Obstacle.too_deep }
  @depth += 1
  var output = Output("")
  @add_nodes(edit output, nodes, frame)
  @spend(output.text.size)
  @depth -= 1
  output
}

fn Expander.add_nodes(edit self, edit output: Output, nodes: Nodes, frame: FrameId) {
  for node in nodes.value {
    match node {
      :text(plain) => output.add_text(plain)
      :call(call) => output.add(@expand_call(call, frame))
      :blank(blank) => output.add(@fill(blank, frame))
      :opening(tag) => @note_tag(tag.name, tag.attributes)
      :detached(content) =>
        output.add(@expand_in(content, Frame { template: none, caller: frame }).0)
      :unfamiliar(content) if @verbatim_tag == content.name => output.add_text(content.written)
      :unfamiliar(content) => {
        start = output.text.size
        @add_nodes(edit output, content.nodes, frame)
        if output.text[start..] != content.written { @met.guessed_tags.add(content.name) }
      }
      :too_deep => fail Obstacle.too_deep
    }

    if output.text.size > max_text_bytes { fail Obstacle.too_large }
  }

  @spend(work_per_node * nodes.value.size)
}

fn Expander.note_tag(edit self, name: Str, attributes: Str = "") {
  if @met.unfamiliar_tag is none and wikitext.is_unfamiliar(name) { @met.unfamiliar_tag = name }
  if @met.calling_tag is none and attributes.contains(`{{`) { @met.calling_tag = name }
}

// Returns the output, and the frame as the expansion left it.
fn Expander.expand_in(edit self, nodes: Nodes, take frame: Frame) -> (Output, Frame) {
  @frames.push(frame)
  output = @expand(nodes, @frames.size - 1)
  (output, @frames.pop() else panic("each expansion removes the frames that it adds"))
}

// `mark` goes before the `=`.
fn Expander.expand_part(edit self, part: Part, frame: FrameId, mark: Str = "") -> Output {
  var output = @expand(part.name else return @expand(part.value, frame), frame)
  output.add_after("{mark}=", @expand(part.value, frame))
  output
}

fn Expander.fill(edit self, blank: Blank, frame: FrameId) -> Output {
  name = @expand(blank.name, frame)
  if is_known(name.text) {
    if @read_argument(name.text.trim(), frame) is some(value) { return value }
    if blank.default is some(default) { return @expand(default, frame) }
  }

  var written = Output("")
  written.add_after(`{{{`, name)
  if blank.default is some(default) { written.add_after("{separator}|", @expand(default, frame)) }
  written.add_text(`}}}`)
  if is_known(name.text) { return written.showing(:unfilled(name.text.trim())) }

  written.unworked(is_loose: true).as_reader(@read_all_arguments(frame))
}

fn Expander.read_argument(edit self, name: Str, frame: FrameId) -> Output? {
  argument = try @frames[frame].arguments.get(name)
  if argument.value is some(value) { return value }

  caller = @frames[frame].caller else panic("only a call has arguments")
  expanded = @expand(argument.nodes, caller)
  var value = if argument.is_named { expanded.trimmed() } else { expanded }
  if @frames[frame].is_template { value = value.as_value(name) }
  @frames[frame].arguments[name].value = value
  value
}

// For something unknown that may read any of the frame's arguments, and so depends on them all.
fn Expander.read_all_arguments(edit self, frame: FrameId) -> Fingerprint {
  if @frames[frame].fingerprint is some(known) { return known }

  var values = Values()
  for name in @frames[frame].arguments.keys() {
    value = @read_argument(name, frame) else panic("the name is one of the frame's")
    @spend(work_per_node + value.text.size)
    values[name] = value
  }

  fingerprint = readers.fingerprint(values)
  @met.readable.get_or_insert(fingerprint, Given { values }).times += 1
  @frames[frame].fingerprint = fingerprint
  fingerprint
}

fn Expander.expand_call(edit self, call: Call, frame: FrameId) -> Output {
  @spend(work_per_call + work_per_node * call.parts.size)
  name = @expand(call.name, frame)
  output = match @site.callee(name.text, not call.parts.is_empty(), @page) {
    :template(title) if title.namespace < 0 => @leave_unknown(name, call, frame)  // a special page
    :template(title) => @include(title, name, call, frame)
    :function(id, first) => @call_function(id, first, name, call, frame)
    :invalid if is_known(name.text) => @as_written(name, call, frame)
    :invalid => @leave_blind_spot(computed_name, name, call, frame)
  }

  // Once a page is needed, this text will be thrown away, so it isn't worth spacing.
  if call.starts_line or not @needed.is_empty() { output } else { output.with_line_for_block() }
}

// Returns the call itself, with its parts expanded, and with `mark` before each separator.
fn Expander.as_written(
  edit self,
  name: Output,
  call: Call,
  frame: FrameId,
  mark: Str = "",
) -> Output {
  var output = Output("")
  output.add_after(`{{`, name)
  for part in call.parts { output.add_after("{mark}|", @expand_part(part, frame, mark)) }
  output.add_text(`}}`)
  output
}

fn Expander.leave_unknown(edit self, name: Output, call: Call, frame: FrameId) -> Output {
  @as_written(name, call, frame, separator).unworked()
}

const computed_name = BlindSpot.other("a name that can't be worked out")

fn Expander.leave_blind_spot(
  edit self,
  spot: BlindSpot,
  name: Output,
  call: Call,
  frame: FrameId,
) -> Output {
  @met.blind_spots.add(spot)
  @leave_unknown(name, call, frame)
}

// Where a title leads, once redirects are followed.
type Destination =
  | page(Frozen<Page>)
  | missing(Title)
  | not_fetched(Title)
  | unavailable(Title, reason: Text)
  | circle(List<Title>)

// A call goes no further than `max_redirects`, but any more are still followed to find a circle.
// It sets `is_template` if the template is on the call's way, even as a redirect.
fn Expander.follow(edit self, title: Title, edit is_template: Bool) -> Destination {
  var next = title, passed = List<Title>(), reached = Destination.missing(title)
  loop {
    page = match @view.get(next) else return :not_fetched(next) {
      :page(found) => found
      :missing => return if passed.size > max_redirects { reached } else { :missing(next) }
      :not_wikitext => return :unavailable(next, "it isn't wikitext")
      :unavailable(reason) => return :unavailable(next, reason)
    }

    if passed.find(page.title) is some(first) { return :circle(passed[first..] + [page.title]) }
    if passed.size <= max_redirects {
      is_template = is_template or @view.is_template(page)
      reached = :page(page)
    } else {
      @spend(work_per_call + passed.size)
    }

    next = page.redirect else return reached
    passed.push(page.title)
  }
}

fn Expander.include(edit self, title: Title, name: Output, call: Call, frame: FrameId) -> Output {
  var is_template = false
  (output, arguments) = match @follow(title, edit is_template) {
    :page(page) => if @loop_through(page.title, frame) is some(chain) {
      (@report_loop(chain), Arguments())
    } else {
      given = @bind(call.parts, frame)
      if given.any((key, _) => not is_known(key)) {
        return @leave_blind_spot(computed_name, name, call, frame)
      }

      callee = Frame {
        template: page.title,
        caller: frame,
        is_template,
        position: call.position,
        arguments: given,
      }

      (included, finished) = @expand_in(page.included, callee)
      (included, take finished.arguments)
    }
    :missing(absent) => {
      if @met.missing_name is none { @met.missing_name = absent }
      (Output("[[:{cleaned(title.text)}]]").showing(:missing(absent)), Arguments())
    }
    :circle(chain) => (@report_loop(chain), Arguments())
    :not_fetched(needed) => {
      // Going on, through its arguments too, finds more pages to fetch in the same batch.
      @needed.add(needed)
      return @leave_unknown(name, call, frame)
    }
    :unavailable(lost, reason) => {
      // The page can't be compared, but going on finds its loops.
      if @lack is none { @lack = :unavailable(lost, reason) }
      return @leave_unknown(name, call, frame)
    }
  }

  if is_template { @record_reads(arguments, call, frame) }
  output
}

fn Expander.record_reads(edit self, arguments: Arguments, call: Call, frame: FrameId) {
  var route: Route = @ancestry(frame).map(id => (@frames[id].template, @frames[id].position))
  route.push((none, call.position))
  @spend(work_per_node * route.size)
  @met.reads[route] =
    Map.of_pairs(arguments.filter_map((name, argument) => (name, try argument.value?.text)))
}

// Unnamed arguments are numbered from 1, and the last of the same name wins.
fn Expander.bind(edit self, parts: [Part], frame: FrameId) -> Arguments {
  var arguments = Arguments(), number = 0
  for part in parts {
    if part.name is some(name) {
      arguments[@expand(name, frame).text.trim()] = Argument { nodes: part.value, is_named: true }
    } else {
      number += 1
      arguments["{number}"] = Argument { nodes: part.value, is_named: false }
    }
  }

  arguments
}

// Returns the frames from the page's own down to this one.
fn Expander.ancestry(self, frame: FrameId) -> List<FrameId> {
  var chain: List<FrameId> = [frame]
  while @frames[chain[chain.size - 1]].caller is some(caller) { chain.push(caller) }
  chain.reversed()
}

// Returns the loop that calling `template` from `frame` would close.
fn Expander.loop_through(self, template: Title, frame: FrameId) -> List<Title>? {
  var first = frame
  while @frames[first].template != template { first = try @frames[first].caller }
  @ancestry(frame).filter(id => id >= first).filter_map(id => @frames[id].template) + [template]
}

fn Expander.report_loop(edit self, chain: [Title]) -> Output {
  @met.loops.add(copy chain)
  Output(`<span class="error">Template loop detected: ` + "[[{cleaned(chain[0].text)}]]</span>")
}
