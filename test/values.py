#!/usr/bin/env python3
# Runs the built program on the largest pages of values, each of which a heading has to write as a blank.
from stand_in import MAX_PAGE_BYTES, preview

rows = "".join("| {{Person|[[Name %d]]|born=%d}}\n" % (n, n) for n in range(50_000))
assert len(rows) <= MAX_PAGE_BYTES
report = preview("one long list", {"List": rows})
assert "(1 changed," in report and "Difference 2" not in report and "49990 more" in report, report[:2000]

# Half of each page is values of different sizes, and the rest is text that begins as they all do.
for count, least in [(1400, 0), (100, 5000), (20, 25_000)]:
    for filler in ["b ", "a "]:
        values = "".join("{{Person|a %s.|born=1}}" % (filler * (least + n // 2) + "b" * (n % 2)) for n in range(count))
        report = preview(f"{count} values of {filler!r}", {"Values": "a " * 500_000 + values})
        assert "(1 changed," in report and "Difference 1" in report, report[:2000]

pixels = {"Template:Person": "{{{1}}}px"}
rows = "".join("{{Person|%d}} " % n for n in range(120_000))
assert len(rows) <= MAX_PAGE_BYTES
report = preview("values that touch letters", {"Sizes": rows}, helpers=pixels, wording="x{{{1}}}px")
assert "“x” is added" in report and "Difference 2" not in report, report[:2000]
