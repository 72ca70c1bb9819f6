# Notes

## Open questions
None.

## Rules that must always hold
1. Every page that's found is counted exactly once, as changed, unchanged or unchecked.
2. A difference that I'm shown comes from my wording alone: both expansions of a page use the same
   revisions of everything else, all as of one moment.
3. I'm never told that a page is unchanged when it couldn't be fetched or fully compared.
4. No page that uses the template is left out, however long the list or indirect the use. If a list
   couldn't be read to its end, I'm told so.
5. A template loop is reported, and the other pages are still checked. A page that has a kind of loop
   is listed under at least one loop of that kind, and I'm told when any are left out.
6. A value is listed as ignored only if the old wording read it and mine doesn't.
7. Nothing on the wiki is changed.
8. I get no report for wording that saving would substitute or sign.
9. A changed page, other than the template's own, is listed under a breakage just if my wording makes
   it show more of that breakage.
10. Looking for breakages never alters a condition's answer, a page's verdict or the text that I'm shown.
11. No page is called changed or unchanged on a guess at a result. The one exception is the limit on words
    between calls that README.md gives, by which a page can be wrongly called changed.
12. Trusting a module never alters which pages are changed, or any page's listed differences, breakages,
    loops or ignored values.
13. A page that reaches a module that I didn't name is never called unchanged.

## Other rules
- A page with a loop is expanded as the wiki does it, with an error where the loop closes, and is
  changed or unchanged like any other.
- The moment is the last whole second before the run, by the wiki's clock.
- A title that's moved, deleted, undeleted or imported after the moment, and before it's fetched,
  makes the pages that need it unchecked. A listed page that didn't yet exist, or isn't wikitext, is
  unchecked too. So is one that calls a name which only the wiki knows to be invalid, like `a%20b`.
- Naming a redirect replaces the template that it leads to, unless the proposal is itself a redirect.
  Naming a template that doesn't exist is an error.
- The proposal is tidied as a save would: line ends, trailing white space and Unicode form. In a
  fetched page, `subst:` isn't worked out, `safesubst:` makes a plain call, and tildes stay as they are.
- A substituted call is on the line where its braces open. A function's name ends at its colon, so an
  inclusion tag after that doesn't protect it. A name that begins with a comment isn't substituted, and
  a tag that's never closed, such as a lone `<nowiki>`, protects nothing.
- Nothing protects tildes inside `<includeonly>`. One that's itself inside a comment or a tag such as
  `<nowiki>` or `<ref>` is only text to a save, so its tildes are allowed.
- Redirects and templates in a usage list count as pages. The template's own page counts only if a
  list names it.
- A page's own users are looked up only if calling it might call the template. A use inside
  `<noinclude>` doesn't qualify. A computed name or a failed fetch does, and so does a call in the
  attributes of `<gallery>` or an unfamiliar tag.
- A usage list counts as unread if any part of the wiki's reply leaves its title out, or warns that it
  doesn't recognize the list of users or of redirects. No other warning matters. If that's the
  template's own list, any page may be in it, as far as README.md's rules for names and tags go.
- A call follows two redirects, as the wiki does. Redirects that lead into a circle are reported as
  a loop, however many they are.
- A page is counted once, but is listed under each kind of difference that it has. Its own
  values are written as blanks there, unless it has so many long ones that finding them is too slow.
- A value is written as the blank that it filled. Other text is also written as a blank if it's whole words
  and equals one of the page's values. A default isn't written as a blank, and nor is a value that comes
  out differently with the two wordings, since it calls the template.
- In a heading, `NAMESPACE` is a page-name word, and an error from `#expr` is its result. An empty result
  isn't written. A result goes by its function's English name, unless it's part of a longer value.
- A value is judged call by call, and blank values aren't listed. Testing a value counts as reading
  it. A condition that isn't worked out counts as taking every branch, for values and for loops, and
  a Lua module as reading every value of the template that invokes it.
- A call that isn't worked out may come to nothing, or begin a list. So a page is unchecked if only
  the white space beside such a call differs, or could.
- A page stays unchecked if a trusted module's call is given other values, is made by another template,
  or is trimmed by only one wording.
- The values that a call can read are compared by name, with those of a call that's written alike in the
  other wording. If only their order differs, the page is unchecked, with no example.
- A module's name is always in the modules' namespace, so `--trust User:Ann` is Module:User:Ann. As on the
  wiki, `#invoke` takes no prefix: `{{#invoke:Module:Cite}}` is Module:Module:Cite. One whose name no page
  could have is treated like one whose name isn't worked out.
- The report uses the wiki's own word for `Module:`, and `--trust` takes either. On a wiki with no such
  namespace, it's `Module:`, and a name begins with a capital.
- `lc` and `uc` aren't worked out on a text that has a tag such as `<ref>`, and nor is a comparison of
  two such texts that are written alike, since the wiki treats a tag apart from its text.
- Nor is an expression that has such a tag, or an `#iferror` whose only errors lie between the start of
  its first such tag and the end of its last. A tag inside an expression isn't a breakage.
- An expression isn't worked out if any step of it isn't finite, if `mod`, `round` or `trunc` needs a
  whole number beyond 64 bits, or if `round` meets a number so near a half that versions of PHP disagree.
  `#ifexpr` is left wherever `#expr` would be. An error that comes before a word like `sqrt` still stands.
- An expression's error is in English on every wiki. The page's text has `&quot;` for its quotes.
- `formatnum` keeps leading and trailing zeros. Its `R` is a capital, and takes any commas out of the
  whole part, wherever they stand.
- A breakage still counts after a case function, inside a tag such as `<ref>`, or in a call that's shown
  as text because its name is invalid. A call of a redirect to a missing page names the missing page.
- The familiar tags are `<ref>`, `<references>` and `<gallery>`, which fill no blanks, and `<nowiki>`,
  `<pre>`, `<source>`, `<syntaxhighlight>`, `<templatedata>`, `<math>`, `<chem>`, `<ce>`, `<score>`,
  `<timeline>`, `<hiero>` and `<graph>`, which expand nothing. Any other is unfamiliar, even `<poem>`. A
  page's differences, breakages, loops and ignored values are those that it has with such tags expanded.
- A page meets a tag if its expansion passes through it, even in a condition's subject, or makes it by
  `#tag`. One that's never closed is only text.
- `PAGENAME` and `FULLPAGENAME` write `" & ' = ;` and a leading `*` as character references, as the
  wiki does. So such a name differs from a value that has the signs themselves.
- Inside a call, `-{` opens a language's variants, as it does on a wiki with the default settings. If
  no `}-` closes it, the call is plain text.
- No value is listed for the template's own page, since the calls there are part of the wording.
- A page is unchecked if its calls nest over 100 deep, a text in it grows past 8 MiB, or it takes
  more work than some 600,000 calls do. Its loops are those that each wording met until then. A
  page that needs one that couldn't be fetched still has its other loops found. Neither has its
  ignored values listed.
- Calls are made one at a time. One that gets no reply, a status that may pass or the refusal
  `ratelimited` is tried up to four times in all, for a minute each. No other refusal is tried again.
- After five batches in a row fail, no more are sent, and the pages that are left are unchecked. A batch
  of usage lists fails if one of its calls does, and a batch of pages if failed calls lose them all. A
  refusal or an unreadable reply is a failed call. A reply that hides a page or leaves it out isn't.
