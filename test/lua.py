#!/usr/bin/env python3
# Runs the built program on the largest pages of Lua calls.
from stand_in import MAX_PAGE_BYTES, filled, preview

BOX = {"Template:Box": "{{#invoke:Box|main}}"}
CALL = "{{Person|A|born=1}}"

# Each of 20,000 calls can read all 60,000 values.
rows = "\n".join("{{{a%d}}} {{#invoke:Flag|main|{{{b%d}}}}} {{{c%d}}}" % (n, n, n) for n in range(20_000))
values = "".join("|a%d=Name %d|b%d=Peru|c%d=Club %d" % (n, n, n, n, n) for n in range(20_000))
report = preview("a squad", {"Squad": "{{Person%s}}" % values}, helpers={"Template:Person": rows}, wording="Squad " + rows)
assert "(1 changed," in report and "“Squad ” is added" in report and "Difference 2" not in report, report[:2000]

rows = "".join("{{Box|%d {{Person|A|born=1}}}} row %d " % (n, n) for n in range(45_000))
assert len(rows) <= MAX_PAGE_BYTES
report = preview("calls that all differ", {"Rows": rows}, exit_code=1, helpers=BOX)
assert report.endswith("⟦it can read the value “1”: 0 A⟧\n"), report[:2000]
report = preview("and a change between them", {"Rows": rows + CALL + ".{{Box|%s}}" % CALL}, helpers=BOX)
assert "(1 changed," in report and "Difference 2" not in report, report[:2000]

for junk in ["a", "a ", "ab{{Box}}"]:
    half = filled(junk * 2)[:MAX_PAGE_BYTES // 2 // len(junk) * len(junk) - 90]
    text = "{{Box|%s}}%s %s %s.{{Box|%s}}" % (CALL, half, CALL, half, CALL)
    report = preview(f"{junk!r} between calls", {"Junk": text}, helpers=BOX)
    assert "(1 changed," in report, report[:2000]

# Each level's two calls can both read the level below.
report = preview(
    "calls that read calls",
    {"Nest": "{{Two|" * 40 + CALL + "}}" * 40},
    exit_code=1,
    helpers={"Template:Two": "{{#invoke:M|f}}{{#invoke:M|g}}"},
)
assert report.endswith("⟦it can read the value “1”: A⟧\n"), report

calls = "".join("{{#invoke:M%d|f}}" % n for n in range(100_000))
assert len(calls) <= MAX_PAGE_BYTES
report = preview(
    "many modules",
    {"Many": "{{Person}}" + calls, "Doubled": "{{Person}}" + "{{Twice|" * 18 + "{{#invoke:M0}}" + "}}" * 18},
    exit_code=1,
    helpers={"Template:Twice": "{{#if:x|{{{1}}}{{{1}}}}}"},
    wording="{{{name|{{{1}}}}}}{{#if:{{{born|}}}|, born {{{born}}}}}",
    options=[word for n in range(10_000) for word in ["--trust", f"m{n}"]],
)
assert "(0 changed, 1 unchanged, 1 unchecked)" in report and report.count("Module:") == 10_001, report[-2000:]
assert report.endswith("but Module:M10000 could hide one (1 page)\n  Many\n"), report[-2000:]
