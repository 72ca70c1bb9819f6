#!/usr/bin/env python3
# Runs the built program on README.md's example, on many pages, and on hostile pages of the largest size
# that a wiki allows.
import os
import random

from stand_in import MAX_PAGE_BYTES, broken_statuses, preview

MANY = int(os.environ.get("PAGES", 5000))

report = preview("the example", {
    "Template:Author": "The author {{Person|{{{name}}}|born={{{year|}}}}}",
    "Ann": "{{Person|Ann|born=1950}}, paints.",
    "Bo": "{{Author|name=Bo Li|year=May 1961}} writes.",
    "Cy": "{{Person|Cy}} sings.",
})
assert report == """\
Template:Person, as of 2027-01-09T12:00:00.000Z
Pages found: 4 (2 changed, 2 unchanged, 0 unchecked)

Difference 1: “, born {{{born}}}” is removed (2 pages)
  Ann
  Bo
  For example, on Ann:
    - Ann, born 1950, paints.
    + Ann, paints.

Values of “born” that would now be ignored (2 pages)
  Ann: “1950”
  Bo: “May 1961”
""", report

broken_statuses[:] = [200, 503]
report = preview("replies that break off", {"Ann": "{{Person|Ann|born=1950}}"})
assert "(1 changed," in report and not broken_statuses, report

prose = "Some [[linked|words]] of prose.<ref>{{Cite|title=A book|year=2001}}</ref>\n" * 100
report = preview(
    f"{MANY} pages",
    {f"Page {n}": prose + "{{Person|Name %d|born=%d}} " % (n, 1000 + n) + prose for n in range(MANY)},
    helpers={"Template:Cite": "''{{{title}}}''{{#if:{{{year|}}}| ({{{year}}})}}"},
)
assert f"({MANY} changed, 0 unchanged, 0 unchecked)" in report and "Difference 2" not in report, report

rows = "".join("| {{Person|[[Name %d]]|born=%d}}\n" % (n, n) for n in range(50_000))
assert len(rows) <= MAX_PAGE_BYTES
report = preview("one long list", {"List": rows})
assert "(1 changed," in report and "Difference 2" not in report and "49990 more" in report, report[:2000]

for junk in ["{", "{{a|", "{{[[", "{{a|\n==", "<ref>", "<ref ", "</", "<!--a--> ", "\n<!--a-->b", "<aaa", "é "]:
    report = preview(repr(junk), {"Junk": "{{Person|A|born=1}}" + junk * (MAX_PAGE_BYTES // len(junk.encode()))})
    assert "(1 changed," in report, report[:2000]

# Half of each page is values of different sizes, and the rest is text that begins as they all do.
for count, least in [(1400, 0), (100, 5000), (20, 25_000)]:
    for filler in ["b ", "a "]:
        values = "".join("{{Person|a %s.|born=1}}" % (filler * (least + n // 2) + "b" * (n % 2)) for n in range(count))
        report = preview(f"{count} values of {filler!r}", {"Values": "a " * 500_000 + values})
        assert "(1 changed," in report and "Difference 1" in report, report[:2000]

for start, end, line in [("{{subst:<noinclude/>", "}}", 2), ("{{a|", "}}", 2), ("<includeonly>", "", 2),
                         ("<includeonly>~</includeonly><!--~~~-->", "", 2), ("<includeonly>~<!--~~~--></includeonly>", "", 1)]:
    count = MAX_PAGE_BYTES // len(start + end)
    complaint = preview(f"a proposal of {start!r}", {}, exit_code=2, wording=start * count + end * count + "\n~~~")
    assert complaint == f"template-preview: saving would rewrite the proposal, at line {line}\n", complaint

# Python writes 14 digits as PHP does. Each page gives its expected result, which the current wording shows.
rng = random.Random(1)
quotients = [(rng.randrange(1, 10 ** rng.randint(1, 15)), rng.choice([2, 4, 8, 1024, rng.randrange(1, 10 ** 6)])) for _ in range(3000)]
articles = {f"Sum {n}": "{{Person|%.14G|sum=%d/%d}}" % (a / b, a, b) for n, (a, b) in enumerate(quotients)}
exponents = sum("E" in text for text in articles.values())
report = preview("quotients", articles, exit_code=1, wording="{{#expr:{{{sum}}}}}")
assert f"(0 changed, {len(articles) - exponents} unchanged, {exponents} unchecked)" in report, report

rows = "".join("| {{Person|Name %d|n=%d}}\n" % (n, n) for n in range(60_000))
assert len(rows) <= MAX_PAGE_BYTES
report = preview("a long list of results", {"List": rows}, wording="{{{1}}} ({{formatnum:{{#expr:{{{n}}}/7 round 2}}}}{{{x}}})")
assert "“ ({{formatnum}}{{{x}}})” is added" in report and "Difference 2" not in report, report[:2000]
assert "Breaks: “x” is left unfilled (1 page)" in report, report[:2000]

for call, junk in [("#expr", "1+"), ("#expr", "("), ("#expr", "9"), ("#expr", "1/3 round 9="), ("formatnum", "9"),
                   ("#iferror", "<p "), ("#iferror", ' class="error"<ref '), ("#iferror", '<p class="'), ("uc", "{{#expr:1}}")]:
    text = "{{Person|A|born=1}}.{{%s:%s1}}" % (call, junk * (MAX_PAGE_BYTES // len(junk)))
    report = preview(f"{call} of {junk!r}", {"Junk": text})
    assert "(1 changed," in report, report[:2000]

# Each of these doubles one result or breakage until the page's text is as large as it may be.
for seed, doublings in [("{{#expr:1}}", 22), ("{{{x}}}", 20)]:
    text = "{{Twice|" * doublings + seed + "}}" * doublings + " {{Person|A|born=1}}"
    report = preview(f"doubling {seed}", {"Doubled": text}, helpers={"Template:Twice": "{{{1}}}{{{1}}}"})
    assert "(1 changed," in report and "would break" not in report, report[:2000]

# This wiki has no namespace for modules. Each page has 200 citations.
lua = {"Template:Cite": "{{#invoke:Cite|web}}"}
renamed = "{{{name|{{{1}}}}}}{{#if:{{{born|}}}|, born {{{born}}}}}"
articles = {f"Page {n}": prose + "{{Person|Name %d}}" % n + prose for n in range(MANY // 5)}
report = preview("cited pages", articles, helpers=lua, wording=renamed, options=["--trust", "cite"])
assert report.split("\n")[1:] == [
    "Trusted: Module:Cite", f"Pages found: {len(articles)} (0 changed, {len(articles)} unchanged, 0 unchecked)", "",
], report

calls = "".join("{{#invoke:M%d|f}}" % n for n in range(100_000))
assert len(calls) <= MAX_PAGE_BYTES
report = preview(
    "many modules",
    {"Many": "{{Person}}" + calls, "Doubled": "{{Person}}" + "{{Twice|" * 18 + "{{#invoke:M0}}" + "}}" * 18},
    exit_code=1,
    helpers={"Template:Twice": "{{#if:x|{{{1}}}{{{1}}}}}"},
    wording=renamed,
    options=[word for n in range(10_000) for word in ["--trust", f"m{n}"]],
)
assert "(0 changed, 1 unchanged, 1 unchecked)" in report and report.count("Module:") == 10_001, report[-2000:]
assert report.endswith("but Module:M10000 could hide one (1 page)\n  Many\n"), report[-2000:]
