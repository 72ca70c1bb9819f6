# Notes

## Open questions
- **Which encyclopedia?** SPEC.md names none. The program speaks MediaWiki's Action API, and expands
  MediaWiki's template syntax.
- **Which conditions are "simple"?** `#if`, `#ifeq` and `#switch` are taken to be. Others, such as
  `#ifexpr`, and Lua modules aren't run, so a page whose answer hangs on one is unchecked.
- **How does a page with a loop count?** It's expanded as the wiki does it, with an error where the
  loop closes, and so it's changed or unchanged like any other. The loop is reported either way.

## Rules that must always hold
1. Every page that's found is counted exactly once, as changed, unchanged or unchecked.
2. A difference that I'm shown comes from my wording alone: both expansions of a page use the same
   revisions of everything else, all as of one moment.
3. I'm never told that a page is unchanged when it couldn't be fetched or fully compared.
4. No page that uses the template is left out, however long the list or indirect the use. If a list
   couldn't be read to its end, I'm told so.
5. A template loop is reported, and the other pages are still checked.
6. A value is listed as ignored only if the old wording read it and mine doesn't.
7. Nothing on the wiki is changed.
