# Reviews

## 2027-01-09, of commit 841e913
I ran the built program against a stand-in wiki of my own. I tried conditions and arithmetic at their
edges, odd names for `--trust`, redirects, loops, an edit and a move during a run, and replies that were
refused, cut short or not JSON. Lists of 20,000 rows and a 2 MB rewrite took under 3 s. On 60,000 texts of
broken markup, the expansion matched a separate port of MediaWiki's preprocessor. That port and the
stand-in are from memory, so the program still hasn't met a real wiki. I saw no panic, and no page that was
wrongly unchanged outside the gaps below.

In each case the template is T, and its usage list names the articles that are given.

### Bugs, worst first
1. **A page that plainly changes and breaks is called unchecked, and isn't listed as breaking.**
   - Input: T is `{{{mayor|}}}`, the proposal is `{{{leader}}}`, and Template:Box is `{{#invoke:Box|main}}`.
     A is `{{Box|{{T|mayor=Li}}}} Led by {{T|mayor=Li}} today. {{Box|{{T|mayor=Li}}}}`, like an article with
     an infobox, prose and a navbox. B is the same without the last box.
   - Right: both are changed, and under `Breaks: “leader” is left unfilled`. README.md says that a page
     that reaches `#invoke` "is changed if a difference shows outside it", and "Led by Li" does differ.
   - Seen: only B is. A is under `Unchecked: it differs at a call that isn't worked out here`, and the
     report says `Pages that would break: 1`. Trusting the module doesn't help. It also happens with no
     Lua, when a proposal alters a `#time` at each end of T and the words between them.
2. **Lua calls are shown with text that no page has, so one edit makes a group for each page.**
   - Input: T is `{{{name}}}.` and the proposal is `{{{name}}}.{{#invoke:Check|check}}[[Category:People]]`.
     A is `{{T|name=Ann|born=1950}}`, B is `{{T|born=1960|name=Bo}}` and C is `{{T|name=Cy}}`.
   - Right: one difference of three pages, with the example `Ann.{{#invoke:Check|check}}[[Category:People]]`.
     SPEC.md asks for groups. README.md says that "examples show the real text", and that such a call "is
     left as it's written".
   - Seen: three differences of one page each, and A's example is
     `Ann.{{#invoke:Check|check}}|name=Ann|born=1950[[Category:People]]`. 120 pages that gave the same six
     values in different orders made 120 groups. Such text is also in the lists of ignored values.
   - It can cost a page its verdict too. Give T 300 rows like
     `{{{name1}}} || {{#invoke:Flag|main|{{{nat1}}}}} || {{{club1}}}`, and propose a word before them. A
     48 KB page that calls T twice, with all 900 values each time, is `Unchecked: its expansion is too
     large`. With its Lua calls as they're written, its text would be under 100 KB.
3. **A heading names the wrong blank when two values are equal.**
   - Input: T is `Born in {{{birth}}}, died in {{{death}}}.` and the proposal is `Born in {{{birth}}}.`
     Ann is `{{T|birth=Paris|death=Paris}}`, and Bo is `{{T|birth=Rome|death=Oslo}}`.
   - Right: both are under `“, died in {{{death}}}” is removed`, since they lose the same part of T.
   - Seen: Ann is in a group of her own, `“ in {{{birth}}}, died” is removed`, though the proposal keeps
     `birth`. The template's own words are mistaken in the same way. If T's "is a town" becomes "is a
     place", a page with `kind=town`, which T only tests, is under `“{{{kind}}}” becomes “place”`.

These two are small, and their right answers are from my memory of MediaWiki.

4. **A built-in message is said to break the page.** T is `x`, the proposal is `x {{MediaWiki:Mainpage}}`,
   and A is `{{T}}`. The wiki answers that the message is `missing` but `known`, and would show its default
   text. So nothing breaks. The report has `Breaks: MediaWiki:Mainpage doesn't exist`, and shows a link to it.
5. **A template whose name begins like a function's can't be previewed.** Template:Time:zone is `a`, the
   proposal is `b`, and A is `{{Time:zone}}`. A is changed, since only `#time:` is the function. It's under
   `Unchecked: no difference was seen, but time could hide one`.

### Gaps for the owner to decide
README.md or NOTES.md names or allows each of these. I saw each, and each could hurt an editor.

- **One Lua call in T hides every ignored value, even if it's trusted.** T is
  `{{{1}}}, born {{{born|}}}.{{#invoke:Check|check}}`, and the proposal drops the middle. `born=1950` isn't
  listed, and nothing says that the list may be short. Many infoboxes end with such a call.
- **A breakage inside a Lua template isn't listed, and the exit is 0.** Going from
  `Town {{Box|{{{mayor|}}}}}` to `City {{Box|{{{leader}}}}}` gives no `Breaks:`. Nor does a new `#expr` on
  `pop=900<ref>x</ref>`, or an unfilled blank that moves from one of a page's calls to another.
- **A page can be wrongly unchanged on a Turkish wiki.** Template:İl goes from `{{#if:{{{1|}}}|old|same}}`
  to `{{#if:{{{1|}}}|new|same}}`. The page `{{İl}} {{il|x}}` is called unchanged, and the exit is 0.
- **So can one with an unfamiliar tag that acts as `<ref>` does,** expanding calls but filling no blanks.
  T goes from `{{#if:{{{1|}}}|same|old}}` to `{{#if:{{{1|}}}|same|new}}`, and Template:W is
  `<imagemap>{{T|{{{1|}}}}}</imagemap>`. The page `{{W|x}}` is called unchanged, and the exit is 0.
- **Redirects to an article are counted as pages that use T.** With Ann as `{{T}}` and two redirects to
  her, three pages are found. A plain redirect is "unchanged", though it leads to a changed page. One that
  has a Lua template such as `{{R from move}}` is unchecked, and makes the exit 1. On Wikipedia these could
  outnumber the articles.
- **A page that differs only inside a trusted module's call stays unchecked,** as `{{Cite|title={{T}}}}`
  does. That departs from the ticket's words, and is the open question in NOTES.md. I'd keep it.
- **Two false alarms.** `{{#ifexist:Nope|{{T}}}}` in a proposal is a "Loop that the proposal makes", though
  that branch is never taken. Writing `[[A (b)|]]` for `[[A (b)|A]]` makes its pages changed.

## 2027-01-09, of commit f1e243a
The code is as it was for the review above, so its five bugs stand. I looked elsewhere, with another
stand-in wiki: the ways that a tag can reach a template, the grouping of ordinary infobox edits, Unicode
spaces, subpages, proposals that are empty or redirects, and replies with gzip, a 301 or `Retry-After`.
Lists of 30,000 rows took under 1 s. On 420,000 drawn pages that mix functions, tags, Lua and odd
characters, I looked only for panics and lost pages, and saw none.

In each case the template is T, and its usage list names the articles that are given. What a wiki does in
bugs 1, 4 and 5 is from my memory of MediaWiki. Bugs 2 and 3 don't depend on that.

### Bugs, worst first
1. **A page that uses T through a tag's attribute is called unchanged, even if it would break.**
   - Input: T is `{{{1}}}` and the proposal is `{{{name}}}`. A is
     `<gallery caption="{{T|Paris}}">A.jpg</gallery>`, and B is `<mapframe text="{{T|Paris}}" />`.
   - Right: both are changed and break, or at least are unchecked. The wiki expands those captions, which
     is why its list names the pages. Rule 3 says that a page that wasn't fully compared is never unchanged,
     and README.md names no such limit.
   - Seen: `Pages found: 2 (0 changed, 2 unchanged, 0 unchecked)`, no warning, and the exit is 0.
   - So is a page whose tag includes other pages, as is usual on Wikisource. T goes from `Old` to `New`,
     Page:B.djvu/1 is `{{T}}`, and P is `<pages index="B.djvu" from=1 to=2 />`. Both are listed. The first
     is changed, but P, which shows it, is unchanged.
2. **A value that touches a letter or digit isn't written as a blank, so each page gets its own group.**
   - Input: T is `{{{1}}}km` and the proposal is `{{{1}}} km`. A is `{{T|5}}`, B is `{{T|12}}` and C is
     `{{T|340}}`.
   - Right: one difference of three pages. SPEC.md asks for groups, and README.md says that "a heading
     writes each page's own values as blanks".
   - Seen: three differences of one page each, such as `“5km” becomes “{{{1}}} km”`. 200 pages made 200
     groups. So did going from `[[File:X.png|{{{w}}}px]]` to `[[File:X.png|x{{{w}}}px]]`.
3. **Removing one row of a table makes several groups, with headings that are cut in mid-tag.**
   - Input: T is `<table><tr><th>Born</th><td>{{{born}}}</td></tr>` followed by
     `{{#if:{{{died|}}}|<tr><th>Died</th><td>{{{died}}}</td></tr>}}</table>`. The proposal drops the Born
     row. A is `{{T|born=1900|died=1980}}` and B is `{{T|born=1950}}`.
   - Right: one difference of two pages, since both lose just `<tr><th>Born</th><td>{{{born}}}</td></tr>`.
   - Seen: A is under `“><th>Born</th><td>{{{born}}}</td></tr><tr” is removed`, and B is under
     `“><tr><th>Born</th><td>{{{born}}}</td></tr” is removed`. So neither count is the number of pages that
     lose the row. Adding a row does the same. Removing two of six optional rows from a `|-` table made 13
     groups on 200 pages.

These two also give a wrong "unchanged" with the exit 0, but need rarer templates.

4. **A template that calls itself inside `<ref>` is taken for a loop, which hides its change.**
   - Input: T is `{{#if:{{{1|}}}|Old|<ref>{{T|x}}</ref>}}`, the proposal has `New` for `Old`, and A is `{{T}}`.
   - Right: A is changed, and has no loop. The wiki expands a footnote afresh, apart from the call that
     wrote it, so it reads "Old" and then "New".
   - Seen: A is unchanged, and under `Loop with either wording: Template:T → Template:T`.
5. **Inclusion tags work backwards inside a template's `<poem>` or `<indicator>`.**
   - Input: T goes from `Old` to `New`, Template:W is `<poem><includeonly>{{T}}</includeonly></poem>`, and
     A is `{{W}}`.
   - Right: A is changed, or at least unchecked. W is being included, so its `<includeonly>` is shown.
   - Seen: A is unchanged. The other way about, if T is `<poem>Verse<noinclude> old note</noinclude></poem>`
     and the proposal only rewords the note, `{{T}}` is called changed, and is quoted with the note in it.

### Gaps for the owner to decide
README.md names or allows each of these, and the review above doesn't list them. I saw each.

- **A typo that spills raw markup on every page isn't a breakage.** T is `{{#if:{{{1|}}}|a}}`. If the
  proposal has `#iff`, or loses its last brace, `{{T|x}}` is changed, but there's no `Breaks:`.
- **A usual test for articles leaves them unchecked.** Any edit inside `{{#ifeq:{{NAMESPACE}}|{{ns:0}}|…}}`
  does, since `ns` isn't worked out. An unfilled blank there isn't listed as breaking.
- **Turning a redirect into a template previews another edit.** If T redirects to U, the report is of
  replacing U, and calls a page that only has `{{U}}` changed. Its first line does say that T leads to U.
- **Without `--all`, an example's two lines can be the same.** That's so when "town" becomes "city" in
  `{{ucfirst:{{{1}}} is a town {{{2}}}}}` and both values are long. The heading only says that the result
  of ucfirst changes, so the edit is shown nowhere.
