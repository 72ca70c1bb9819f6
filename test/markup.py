#!/usr/bin/env python3
# Runs the built program on the largest pages and proposals of broken markup.
from stand_in import MAX_PAGE_BYTES, preview

for junk in ["{", "{{a|", "{{[[", "{{a|\n==", "<ref>", "<ref ", "</", "<!--a--> ", "\n<!--a-->b", "<aaa", "é "]:
    report = preview(repr(junk), {"Junk": "{{Person|A|born=1}}" + junk * (MAX_PAGE_BYTES // len(junk.encode()))})
    assert "(1 changed," in report, report[:2000]

for start, end, line in [("{{subst:<noinclude/>", "}}", 2), ("{{a|", "}}", 2), ("<includeonly>", "", 2),
                         ("<includeonly>~</includeonly><!--~~~-->", "", 2), ("<includeonly>~<!--~~~--></includeonly>", "", 1)]:
    count = MAX_PAGE_BYTES // len(start + end)
    complaint = preview(f"a proposal of {start!r}", {}, exit_code=2, wording=start * count + end * count + "\n~~~")
    assert complaint == f"template-preview: saving would rewrite the proposal, at line {line}\n", complaint
