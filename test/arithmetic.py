#!/usr/bin/env python3
# Runs the built program on many quotients, and on the largest pages of expressions and results.
import random

from stand_in import MAX_PAGE_BYTES, preview

# Python writes 14 digits as PHP does. Each page gives its expected result, which the current wording shows.
rng = random.Random(1)
quotients = [(rng.randrange(1, 10 ** rng.randint(1, 15)), rng.choice([2, 4, 8, 1024, rng.randrange(1, 10 ** 6)])) for _ in range(3000)]
articles = {f"Sum {n}": "{{Person|%.14G|sum=%d/%d}}" % (a / b, a, b) for n, (a, b) in enumerate(quotients)}
exponents = sum("E" in text for text in articles.values())
report = preview("quotients", articles, exit_code=1, wording="{{#expr:{{{sum}}}}}")
assert f"(0 changed, {len(articles) - exponents} unchanged, {exponents} unchecked)" in report, report

rows = "".join("| {{Person|Name %d|n=%d}}\n" % (n, n) for n in range(60_000))
assert len(rows) <= MAX_PAGE_BYTES
report = preview("a long list of results", {"List": rows}, wording="{{{1}}} ({{formatnum:{{#expr:{{{n}}}/7 round 2}}}}{{{x}}})")
assert "“ ({{formatnum}}{{{x}}})” is added" in report and "Difference 2" not in report, report[:2000]
assert "Breaks: “x” is left unfilled (1 page)" in report, report[:2000]

for call, junk in [("#expr", "1+"), ("#expr", "("), ("#expr", "9"), ("#expr", "1/3 round 9="), ("formatnum", "9"),
                   ("#iferror", "<p "), ("#iferror", ' class="error"<ref '), ("#iferror", '<p class="'), ("uc", "{{#expr:1}}")]:
    text = "{{Person|A|born=1}}.{{%s:%s1}}" % (call, junk * (MAX_PAGE_BYTES // len(junk)))
    report = preview(f"{call} of {junk!r}", {"Junk": text})
    assert "(1 changed," in report, report[:2000]
