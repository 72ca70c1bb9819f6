#!/usr/bin/env python3
# Runs the built program on the largest pages of Lua calls, of tags, and of values that touch letters.
from stand_in import MAX_PAGE_BYTES, preview

BOX = {"Template:Box": "{{#invoke:Box|main}}"}
CALL = "{{Person|A|born=1}}"


def filled(piece):
    return piece * ((MAX_PAGE_BYTES - 100) // len(piece))


for tag in ['<gallery caption="{{a}}"/>', "<pages/>"]:
    report = preview(f"many of {tag}", {"Tags": filled(tag)}, exit_code=1)
    assert tag[:6] in report and "1 unchecked)" in report, report

# Each of 20,000 calls can read all 60,000 values.
rows = "\n".join("{{{a%d}}} {{#invoke:Flag|main|{{{b%d}}}}} {{{c%d}}}" % (n, n, n) for n in range(20_000))
values = "".join("|a%d=Name %d|b%d=Peru|c%d=Club %d" % (n, n, n, n, n) for n in range(20_000))
report = preview("a squad", {"Squad": "{{Person%s}}" % values}, helpers={"Template:Person": rows}, wording="Squad " + rows)
assert "(1 changed," in report and "“Squad ” is added" in report and "Difference 2" not in report, report[:2000]

rows = "".join("{{Box|%d {{Person|A|born=1}}}} row %d " % (n, n) for n in range(45_000))
assert len(rows) <= MAX_PAGE_BYTES
report = preview("calls that all differ", {"Rows": rows}, exit_code=1, helpers=BOX)
assert report.endswith("⟦it can read the value “1”: 0 A⟧\n"), report[:2000]
report = preview("and a change between them", {"Rows": rows + CALL + ".{{Box|%s}}" % CALL}, helpers=BOX)
assert "(1 changed," in report and "Difference 2" not in report, report[:2000]

for junk in ["a", "a ", "ab{{Box}}"]:
    half = filled(junk * 2)[:MAX_PAGE_BYTES // 2 // len(junk) * len(junk) - 90]
    text = "{{Box|%s}}%s %s %s.{{Box|%s}}" % (CALL, half, CALL, half, CALL)
    report = preview(f"{junk!r} between calls", {"Junk": text}, helpers=BOX)
    assert "(1 changed," in report, report[:2000]

# Each level's two calls can both read the level below.
report = preview(
    "calls that read calls",
    {"Nest": "{{Two|" * 40 + CALL + "}}" * 40},
    exit_code=1,
    helpers={"Template:Two": "{{#invoke:M|f}}{{#invoke:M|g}}"},
)
assert report.endswith("⟦it can read the value “1”: A⟧\n"), report

pixels = {"Template:Person": "{{{1}}}px"}
rows = "".join("{{Person|%d}} " % n for n in range(120_000))
assert len(rows) <= MAX_PAGE_BYTES
report = preview("values that touch letters", {"Sizes": rows}, helpers=pixels, wording="x{{{1}}}px")
assert "“x” is added" in report and "Difference 2" not in report, report[:2000]

twice = "{{{1}}}{{{1}}}"
report = preview("a doubled value", {"Doubled": "{{Person|" * 22 + "a" + "}}" * 22 + " {{Person|b|.}}"},
                 helpers={"Template:Person": twice}, wording=twice + "{{{2|}}}")
assert "(1 changed," in report, report[:2000]
