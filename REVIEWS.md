# Reviews

## 2027-01-09, of commit 841e913
I ran the built program against a stand-in wiki of my own. I tried conditions and arithmetic at their
edges, odd names for `--trust`, redirects, loops, an edit and a move during a run, and replies that were
refused, cut short or not JSON. Lists of 20,000 rows and a 2 MB rewrite took under 3 s. On 60,000 texts of
broken markup, the expansion matched a separate port of MediaWiki's preprocessor. That port and the
stand-in are from memory, so the program still hasn't met a real wiki. I saw no panic, and no page that was
wrongly unchanged outside the gaps below.

In each case the template is T, and its usage list names the articles that are given.

### Bugs, worst first
1. **A page that plainly changes and breaks is called unchecked, and isn't listed as breaking.**
   - Input: T is `{{{mayor|}}}`, the proposal is `{{{leader}}}`, and Template:Box is `{{#invoke:Box|main}}`.
     A is `{{Box|{{T|mayor=Li}}}} Led by {{T|mayor=Li}} today. {{Box|{{T|mayor=Li}}}}`, like an article with
     an infobox, prose and a navbox. B is the same without the last box.
   - Right: both are changed, and under `Breaks: “leader” is left unfilled`. README.md says that a page
     that reaches `#invoke` "is changed if a difference shows outside it", and "Led by Li" does differ.
   - Seen: only B is. A is under `Unchecked: it differs at a call that isn't worked out here`, and the
     report says `Pages that would break: 1`. Trusting the module doesn't help. It also happens with no
     Lua, when a proposal alters a `#time` at each end of T and the words between them.
2. **Lua calls are shown with text that no page has, so one edit makes a group for each page.**
   - Input: T is `{{{name}}}.` and the proposal is `{{{name}}}.{{#invoke:Check|check}}[[Category:People]]`.
     A is `{{T|name=Ann|born=1950}}`, B is `{{T|born=1960|name=Bo}}` and C is `{{T|name=Cy}}`.
   - Right: one difference of three pages, with the example `Ann.{{#invoke:Check|check}}[[Category:People]]`.
     SPEC.md asks for groups. README.md says that "examples show the real text", and that such a call "is
     left as it's written".
   - Seen: three differences of one page each, and A's example is
     `Ann.{{#invoke:Check|check}}|name=Ann|born=1950[[Category:People]]`. 120 pages that gave the same six
     values in different orders made 120 groups. Such text is also in the lists of ignored values.
   - It can cost a page its verdict too. Give T 300 rows like
     `{{{name1}}} || {{#invoke:Flag|main|{{{nat1}}}}} || {{{club1}}}`, and propose a word before them. A
     48 KB page that calls T twice, with all 900 values each time, is `Unchecked: its expansion is too
     large`. With its Lua calls as they're written, its text would be under 100 KB.
3. **A heading names the wrong blank when two values are equal.**
   - Input: T is `Born in {{{birth}}}, died in {{{death}}}.` and the proposal is `Born in {{{birth}}}.`
     Ann is `{{T|birth=Paris|death=Paris}}`, and Bo is `{{T|birth=Rome|death=Oslo}}`.
   - Right: both are under `“, died in {{{death}}}” is removed`, since they lose the same part of T.
   - Seen: Ann is in a group of her own, `“ in {{{birth}}}, died” is removed`, though the proposal keeps
     `birth`. The template's own words are mistaken in the same way. If T's "is a town" becomes "is a
     place", a page with `kind=town`, which T only tests, is under `“{{{kind}}}” becomes “place”`.

These two are small, and their right answers are from my memory of MediaWiki.

4. **A built-in message is said to break the page.** T is `x`, the proposal is `x {{MediaWiki:Mainpage}}`,
   and A is `{{T}}`. The wiki answers that the message is `missing` but `known`, and would show its default
   text. So nothing breaks. The report has `Breaks: MediaWiki:Mainpage doesn't exist`, and shows a link to it.
5. **A template whose name begins like a function's can't be previewed.** Template:Time:zone is `a`, the
   proposal is `b`, and A is `{{Time:zone}}`. A is changed, since only `#time:` is the function. It's under
   `Unchecked: no difference was seen, but time could hide one`.

### Gaps for the owner to decide
README.md or NOTES.md names or allows each of these. I saw each, and each could hurt an editor.

- **One Lua call in T hides every ignored value, even if it's trusted.** T is
  `{{{1}}}, born {{{born|}}}.{{#invoke:Check|check}}`, and the proposal drops the middle. `born=1950` isn't
  listed, and nothing says that the list may be short. Many infoboxes end with such a call.
- **A breakage inside a Lua template isn't listed, and the exit is 0.** Going from
  `Town {{Box|{{{mayor|}}}}}` to `City {{Box|{{{leader}}}}}` gives no `Breaks:`. Nor does a new `#expr` on
  `pop=900<ref>x</ref>`, or an unfilled blank that moves from one of a page's calls to another.
- **A page can be wrongly unchanged on a Turkish wiki.** Template:İl goes from `{{#if:{{{1|}}}|old|same}}`
  to `{{#if:{{{1|}}}|new|same}}`. The page `{{İl}} {{il|x}}` is called unchanged, and the exit is 0.
- **So can one with an unfamiliar tag that acts as `<ref>` does,** expanding calls but filling no blanks.
  T goes from `{{#if:{{{1|}}}|same|old}}` to `{{#if:{{{1|}}}|same|new}}`, and Template:W is
  `<imagemap>{{T|{{{1|}}}}}</imagemap>`. The page `{{W|x}}` is called unchanged, and the exit is 0.
- **Redirects to an article are counted as pages that use T.** With Ann as `{{T}}` and two redirects to
  her, three pages are found. A plain redirect is "unchanged", though it leads to a changed page. One that
  has a Lua template such as `{{R from move}}` is unchecked, and makes the exit 1. On Wikipedia these could
  outnumber the articles.
- **A page that differs only inside a trusted module's call stays unchecked,** as `{{Cite|title={{T}}}}`
  does. That departs from the ticket's words, and is the open question in NOTES.md. I'd keep it.
- **Two false alarms.** `{{#ifexist:Nope|{{T}}}}` in a proposal is a "Loop that the proposal makes", though
  that branch is never taken. Writing `[[A (b)|]]` for `[[A (b)|A]]` makes its pages changed.
