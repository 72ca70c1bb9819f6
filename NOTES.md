# Notes

## Open questions
None.

## Rules that must always hold
README.md's limits list the known faults that still break some of these.

1. Every page that's found is counted exactly once, as changed, unchanged or unchecked.
2. A difference that I'm shown comes from my wording alone: both expansions of a page use the same
   revisions of everything else, all as of one moment.
3. I'm never told that a page is unchanged when it couldn't be fetched or fully compared.
4. No page that uses the template is left out, however long the list or indirect the use. If a list
   couldn't be read to its end, I'm told so.
5. A template loop is reported, and the other pages are still checked. A page that has a kind of loop
   is listed under at least one loop of that kind, and I'm told when any are left out.
6. A value is listed as ignored only if the old wording read it and mine doesn't.
7. Nothing on the wiki is changed.
8. I get no report for wording that saving would substitute or sign.
9. A changed page, other than the template's own, is listed under a breakage just if my wording makes it
   show more of that breakage. Looking for one never alters a condition's answer, a verdict or a text.
10. A page that reaches a module that I didn't name is never called unchanged. Trusting one never alters
    which pages are changed, or any page's listed differences, breakages, loops or ignored values.
11. No page is called changed or unchanged on a guess at a result. The one exception is the limit on
    words between calls that README.md gives, by which a page can be wrongly called changed.

## Other rules

### The proposal
- Naming a template that doesn't exist, isn't wikitext or can't be fetched is an error.
- The proposal is tidied as a save would: line ends, trailing white space and Unicode form.
- Saving would rewrite three or more tildes in a row, and a call whose name begins with `subst:` or
  `safesubst:`, in any of the wiki's words. I'm told the first such line. A call is on the line where
  its braces open.
- A comment or a closed tag such as `<nowiki>` protects both, and `<noinclude>` protects neither.
  `<includeonly>` protects a call, but nothing protects tildes inside it, unless it's itself inside a
  comment or such a tag.
- A call is also protected if its name begins with a comment, or an inclusion tag breaks up the name, as
  in `{{safesubst:<noinclude/>#if:…}}`. A function's name ends at its colon.

### Finding and fetching pages
- The moment is the last whole second before the run, by the wiki's clock.
- Redirects and templates in a usage list count as pages. The template's own page counts only if a
  list names it.
- A page's own users are looked up only if calling it might call the template. A use inside
  `<noinclude>` doesn't qualify. A computed name or a failed fetch does, and so does a call in the
  attributes of `<gallery>` or an unfamiliar tag.
- A usage list counts as unread if any part of the wiki's reply leaves its title out, or warns that it
  doesn't recognize the list of users or of redirects. No other warning matters.
- A title that's moved, deleted, undeleted or imported after the moment, and before it's fetched,
  makes the pages that need it unchecked. A listed page that didn't yet exist, or isn't wikitext, is
  unchecked too. So is one that calls a name which only the wiki knows to be invalid, like `a%20b`.
- Calls are made one at a time. One that gets no reply, a status that may pass or the refusal
  `ratelimited` is tried up to four times in all, for a minute each. No other refusal is tried again.
- After five batches in a row fail, no more are sent, and the pages that are left are unchecked. A batch
  of usage lists fails if one of its calls does, and a batch of pages if failed calls lose them all. A
  refusal or an unreadable reply is a failed call. A reply that hides a page or leaves it out isn't.

### What's worked out
- These are worked out, under the wiki's own names: templates, blanks and defaults, redirects, comments,
  the three inclusion tags, `#if`, `#ifeq`, `#switch`, `#expr`, `#ifexpr`, `#iferror`, `lc`, `uc`,
  `lcfirst`, `ucfirst`, `{{!}}`, `{{=}}`, `PAGENAME`, `FULLPAGENAME` and `NAMESPACE`. In a fetched page,
  `safesubst:` makes a plain call, and `subst:` isn't worked out.
- A call follows two redirects. Redirects that lead into a circle are a loop, however many they are. A
  page with a loop has an error where the loop closes, and is changed or unchanged like any other.
- An expression may have decimal numbers, brackets, `+ - * / ^`, the comparisons, `div`, `mod`, `round`,
  `abs`, `floor`, `ceil`, `trunc`, `and`, `or` and `not`. It has MediaWiki's order of operations and its
  14 significant digits. Its errors are in English on every wiki, with `&quot;` for their quotes in the
  text.
- `#expr` and `#ifexpr` aren't worked out if a step isn't finite, if the result needs an exponent, if
  `mod`, `round` or `trunc` needs a whole number beyond 64 bits, or if `round` meets a number so near a
  half that versions of PHP disagree. An error that comes before a word like `sqrt` still stands.
- If the wiki's language is `en`, `formatnum` puts commas in an unsigned decimal number, and keeps its
  leading and trailing zeros. With a capital `R`, it takes any commas out of the whole part.
- The wiki treats a tag such as `<ref>` apart from its text. So `lc`, `uc` and an expression aren't
  worked out on a text that has one. Nor is a comparison of two such texts that are written alike, or an
  `#iferror` whose only errors lie between the start of its first such tag and the end of its last.
- `PAGENAME` and `FULLPAGENAME` write `" & ' = ;` and a leading `*` as character references. So such a
  name differs from a value that has the signs themselves.
- Inside a call, `-{` opens a language's variants. If no `}-` closes it, the call is plain text.
- A page is unchecked if its calls nest over 100 deep, a text in it grows past 8 MiB, or it takes more
  work than some 600,000 calls do.

### Calls that aren't worked out
- Such a call is shown as it's written, with its own parts expanded. It may come to nothing, or begin a
  list, so a page is unchecked if only the white space beside it differs, or could.
- To compare the words between them, both texts are cut at the calls that differ, and the stretches are
  paired in order, with white space left out. The first pair from either end in which neither stretch
  has the other in it, or mostly overlaps it, makes the page changed. It doesn't if either stretch may
  just have moved: if the other text has it as often, counting what its calls are given, or those calls
  have gained the longest word that it lost.
- A module can read every value of the template that invokes it, and so can a blank whose name isn't
  worked out. Those values are compared by name, with those of a call that's written alike in the other
  wording. A page that only differs there is unchecked, and has no example if only their order differs.
- A page stays unchecked if a trusted module's call is given other values, is made by another template,
  or is trimmed by only one wording.
- `--trust` covers one page, which needn't exist, and not its subpages. It takes a name with or without
  `Module:` or the wiki's own word for that, which the report uses. There's no report if no page could
  have the name. On a wiki with no such namespace, the word is `Module:`, and a name begins with a
  capital.
- A module's name is always in the modules' namespace, so `--trust User:Ann` is Module:User:Ann, and
  `{{#invoke:Module:Cite}}` is Module:Module:Cite. One whose name isn't worked out, or is one that no
  page could have, can't be trusted, and is reported as `#invoke`.

### Tags and names
- The familiar tags are `<ref>`, `<references>` and `<gallery>`, which expand calls but fill no blanks,
  and `<nowiki>`, `<pre>`, `<source>`, `<syntaxhighlight>`, `<templatedata>`, `<math>`, `<chem>`,
  `<ce>`, `<score>`, `<timeline>`, `<hiero>` and `<graph>`, which expand nothing. A page's differences,
  breakages, loops and ignored values are those that it has with any other tag expanded.
- A page meets a tag if its expansion passes through it, even in a condition's subject, or makes it by
  `#tag`. One that's never closed is only text.
- A page's use is *unseen* if the template's own list names it or couldn't be read, and its current
  expansion never reaches the template. A page that would be unchanged is unchecked for the first of
  these that holds:
  1. Its use is unseen, and it calls a name that seems to have no page.
  2. It isn't the same with one of its unfamiliar tags left as written.
  3. It meets `<gallery>` or an unfamiliar tag that has `{{` in its attributes.
  4. Its use is unseen, and it meets any unfamiliar tag, even an empty one.

### The report
- An unchecked page has one reason. A difference at a call, or in a value that it can read, comes first.
  Then comes a call that could hide one, such as a module's, then who invokes or trims a trusted module,
  and then the four above.
- A page is listed under each kind of difference that it has. A heading writes a value as the blank that
  it filled, even where it touches a letter. It doesn't for a default, for a value that comes out
  differently with the two wordings, or on a page with so many long values that finding them is too
  slow.
- A heading writes the results of `#expr`, `formatnum`, the case functions and the three page-name words
  by their English names, as in `{{#expr}}`, unless they're empty or part of a longer value. An error
  from `#expr` is its result. Where one only becomes another, it says "the result of #expr changes".
- An example of a value that a call can read has the call, and then
  `⟦it can read the value “title”: Paris⟧`, cut to the words around the change, or
  `⟦it has no value “title” to read⟧`. On a changed page, such a difference has its own heading, unless
  the page's text changes in the same way.
- Breakages are listed first, with a list for each blank, page or message, and don't affect the exit
  code. `Pages that would break: N` counts each page once.
- A breakage counts after a case function, inside a tag such as `<ref>`, or in a call that's shown as
  text because its name is invalid. It doesn't if only a condition sees it, `#iferror` catches it, or
  text is just written to look like one. A call of a redirect to a missing page names the missing page.
- A page is listed under at most ten loops of each kind, even with `--all`, and then under "More loops
  than are listed". A page whose expansion is stopped, or needs one that couldn't be fetched, has the
  loops that were met, and no ignored values.
- A value is judged call by call, and isn't listed if it's blank or on the template's own page. Testing
  a value counts as reading it. A condition that isn't worked out counts as taking every branch, for
  values and loops.
- The trusted modules are named on the line before the totals. A new line is shown as `↵`, and a tab as
  `⇥`.
