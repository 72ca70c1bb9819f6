#!/usr/bin/env python3
# Runs the built program on thousands of ordinary pages. PAGES says how many.
import os

from stand_in import preview

MANY = int(os.environ.get("PAGES", 5000))

prose = "Some [[linked|words]] of prose.<ref>{{Cite|title=A book|year=2001}}</ref>\n" * 100
report = preview(
    f"{MANY} pages",
    {f"Page {n}": prose + "{{Person|Name %d|born=%d}} " % (n, 1000 + n) + prose for n in range(MANY)},
    helpers={"Template:Cite": "''{{{title}}}''{{#if:{{{year|}}}| ({{{year}}})}}"},
)
assert f"({MANY} changed, 0 unchanged, 0 unchecked)" in report and "Difference 2" not in report, report

# This wiki has no namespace for modules. Each page has 200 citations.
lua = {"Template:Cite": "{{#invoke:Cite|web}}"}
renamed = "{{{name|{{{1}}}}}}{{#if:{{{born|}}}|, born {{{born}}}}}"
articles = {f"Page {n}": prose + "{{Person|Name %d}}" % n + prose for n in range(MANY // 5)}
report = preview("cited pages", articles, helpers=lua, wording=renamed, options=["--trust", "cite"])
assert report.split("\n")[1:] == [
    "Trusted: Module:Cite", f"Pages found: {len(articles)} (0 changed, {len(articles)} unchanged, 0 unchecked)", "",
], report
