#!/usr/bin/env python3
# Runs the built program, $PROGRAM, over a real socket against a small stand-in for MediaWiki: on
# README.md's example, on many pages, and on hostile pages of the largest size that a wiki allows.
import http.server
import json
import os
import random
import subprocess
import threading
import time
import urllib.parse

MANY = int(os.environ.get("PAGES", 5000))
MAX_PAGE_BYTES = 2 << 20
FUNCTIONS = ["if", "expr", "ifexpr", "iferror", "formatnum", "uc", "invoke"]
SITE = {
    "general": {"lang": "en"},
    "namespaces": {
        "0": {"id": 0, "name": "", "case": "first-letter"},
        "10": {"id": 10, "name": "Template", "case": "first-letter"},
    },
    "namespacealiases": [],
    "magicwords": [
        *({"name": name, "aliases": [name]} for name in FUNCTIONS),
        {"name": "redirect", "aliases": ["#REDIRECT"]},
        {"name": "subst", "aliases": ["SUBST:"]},
    ],
    "functionhooks": FUNCTIONS,
    "variables": [],
    "extensiontags": ["<ref>", "<nowiki>"],
}
pages = {}
users = []
broken_statuses = []  # The next calls get these, each with a body that breaks off.


def listed(title):
    return {"ns": 10 if title.startswith("Template:") else 0, "title": title}


def latest(title):
    if title not in pages:
        return {**listed(title), "missing": True}
    slots = {"main": {"contentmodel": "wikitext", "content": pages[title]}}
    saved = "2020-01-01T00:00:00Z"
    return {**listed(title), "touched": saved, "revisions": [{"timestamp": saved, "slots": slots}]}


def answer(fields):
    if "meta" in fields:
        return {"curtimestamp": "2027-01-09T12:00:01Z", "query": SITE}
    if "list" in fields:
        return {"query": {"logevents": []}}
    titles = fields["titles"].split("|")
    if fields["prop"] == "revisions|info":
        return {"query": {"pages": [latest(title) for title in titles]}}

    # As in MediaWiki, the template's list has its indirect users too.
    found = users if "Template:Person" in titles else []
    start = int(fields.get("ticontinue", 0))
    part = {"transcludedin": [listed(title) for title in found[start:start + 500]]}
    reply = {"query": {"pages": [{**listed(title), **(part if title == "Template:Person" else {})} for title in titles]}}
    if start + 500 < len(found):
        reply["continue"] = {"ticontinue": str(start + 500), "continue": "||"}
    return reply


class Wiki(http.server.BaseHTTPRequestHandler):
    protocol_version = "HTTP/1.1"
    disable_nagle_algorithm = True

    def do_POST(self):
        assert self.path == "/w/api.php", self.path
        form = self.rfile.read(int(self.headers["Content-Length"])).decode()
        body = json.dumps(answer(dict(urllib.parse.parse_qsl(form)))).encode()
        self.close_connection = bool(broken_statuses)
        self.send_response(broken_statuses.pop() if broken_statuses else 200)
        self.send_header("Content-Length", str(len(body) + self.close_connection))
        self.end_headers()
        self.wfile.write(body)

    def log_message(self, *_):
        pass


server = http.server.ThreadingHTTPServer(("127.0.0.1", int(os.environ["PORT"])), Wiki)
threading.Thread(target=server.serve_forever, daemon=True).start()


def preview(label, articles, exit_code=0, helpers={}, wording="{{{1}}}\n", options=[]):
    pages.clear()
    pages.update({"Template:Person": "{{{1}}}{{#if:{{{born|}}}|, born {{{born}}}}}", **helpers, **articles})
    users[:] = articles
    with open("person.txt", "w") as proposal:
        proposal.write(wording)

    started = time.time()
    address = f"http://127.0.0.1:{server.server_port}/w/api.php"
    run = subprocess.run([os.environ["PROGRAM"], *options, "--wiki", address, "Person", "person.txt"],
                         capture_output=True, text=True, timeout=120)
    print(f"{label}: {time.time() - started:.1f} s")
    assert run.returncode == exit_code, (label, run.returncode, run.stderr, run.stdout[:2000])
    return run.stdout + run.stderr


report = preview("the example", {
    "Template:Author": "The author {{Person|{{{name}}}|born={{{year|}}}}}",
    "Ann": "{{Person|Ann|born=1950}}, paints.",
    "Bo": "{{Author|name=Bo Li|year=May 1961}} writes.",
    "Cy": "{{Person|Cy}} sings.",
})
assert report == """\
Template:Person, as of 2027-01-09T12:00:00.000Z
Pages found: 4 (2 changed, 2 unchanged, 0 unchecked)

Difference 1: “, born {{{born}}}” is removed (2 pages)
  Ann
  Bo
  For example, on Ann:
    - Ann, born 1950, paints.
    + Ann, paints.

Values of “born” that would now be ignored (2 pages)
  Ann: “1950”
  Bo: “May 1961”
""", report

broken_statuses[:] = [200, 503]
report = preview("replies that break off", {"Ann": "{{Person|Ann|born=1950}}"})
assert "(1 changed," in report and not broken_statuses, report

prose = "Some [[linked|words]] of prose.<ref>{{Cite|title=A book|year=2001}}</ref>\n" * 100
report = preview(
    f"{MANY} pages",
    {f"Page {n}": prose + "{{Person|Name %d|born=%d}} " % (n, 1000 + n) + prose for n in range(MANY)},
    helpers={"Template:Cite": "''{{{title}}}''{{#if:{{{year|}}}| ({{{year}}})}}"},
)
assert f"({MANY} changed, 0 unchanged, 0 unchecked)" in report and "Difference 2" not in report, report

rows = "".join("| {{Person|[[Name %d]]|born=%d}}\n" % (n, n) for n in range(50_000))
assert len(rows) <= MAX_PAGE_BYTES
report = preview("one long list", {"List": rows})
assert "(1 changed," in report and "Difference 2" not in report and "49990 more" in report, report[:2000]

for junk in ["{", "{{a|", "{{[[", "{{a|\n==", "<ref>", "<ref ", "</", "<!--a--> ", "\n<!--a-->b", "<aaa", "é "]:
    report = preview(repr(junk), {"Junk": "{{Person|A|born=1}}" + junk * (MAX_PAGE_BYTES // len(junk.encode()))})
    assert "(1 changed," in report, report[:2000]

# Half of each page is values of different sizes, and the rest is text that begins as they all do.
for count, least in [(1400, 0), (100, 5000), (20, 25_000)]:
    for filler in ["b ", "a "]:
        values = "".join("{{Person|a %s.|born=1}}" % (filler * (least + n // 2) + "b" * (n % 2)) for n in range(count))
        report = preview(f"{count} values of {filler!r}", {"Values": "a " * 500_000 + values})
        assert "(1 changed," in report and "Difference 1" in report, report[:2000]

report = preview(
    "pages that nest or multiply",
    {
        "Deep": "{{Person|" * 150_000 + "}}" * 150_000,
        "Braces": "{" * 1_000_000 + "}" * 1_000_000,
        "Bomb": "{{B0}}",
        "Plain": "{{Person|A|born=1}}",
    },
    exit_code=1,
    helpers={**{f"Template:B{n}": "{{B%d}}" % (n + 1) * 2 for n in range(60)}, "Template:B60": ""},
)
assert "(1 changed, 0 unchanged, 3 unchecked)" in report, report
assert "nest too deeply (2 pages)" in report and "too large (1 page)" in report, report

for start, end, line in [("{{subst:<noinclude/>", "}}", 2), ("{{a|", "}}", 2), ("<includeonly>", "", 2),
                         ("<includeonly>~</includeonly><!--~~~-->", "", 2), ("<includeonly>~<!--~~~--></includeonly>", "", 1)]:
    count = MAX_PAGE_BYTES // len(start + end)
    complaint = preview(f"a proposal of {start!r}", {}, exit_code=2, wording=start * count + end * count + "\n~~~")
    assert complaint == f"template-preview: saving would rewrite the proposal, at line {line}\n", complaint

tangle = {f"Template:L{n}": "".join("{{L%d}}" % other for other in range(1, 9) if other != n) for n in range(1, 9)}
articles = {f"Page {n}": "{{Person}}{{L1}}" for n in range(10, 30)}
report = preview("tangled loops", articles, helpers=tangle, wording="{{Person}}", options=["--all"])
loops = [block.split("\n") for block in report.split("\n\n") if block.startswith(("Loop", "More"))]
assert "(20 changed," in report and sorted(heading.split(":")[0] for heading, *_ in loops) == [
    "Loop that the proposal makes", *["Loop with either wording"] * 10, "More loops than are listed (20 pages)",
], report[:2000]
assert all([line.strip() for line in lines] == list(articles) for _, *lines in loops), report

# Python writes 14 digits as PHP does. Each page gives its expected result, which the current wording shows.
rng = random.Random(1)
quotients = [(rng.randrange(1, 10 ** rng.randint(1, 15)), rng.choice([2, 4, 8, 1024, rng.randrange(1, 10 ** 6)])) for _ in range(3000)]
articles = {f"Sum {n}": "{{Person|%.14G|sum=%d/%d}}" % (a / b, a, b) for n, (a, b) in enumerate(quotients)}
exponents = sum("E" in text for text in articles.values())
report = preview("quotients", articles, exit_code=1, wording="{{#expr:{{{sum}}}}}")
assert f"(0 changed, {len(articles) - exponents} unchanged, {exponents} unchecked)" in report, report

rows = "".join("| {{Person|Name %d|n=%d}}\n" % (n, n) for n in range(60_000))
assert len(rows) <= MAX_PAGE_BYTES
report = preview("a long list of results", {"List": rows}, wording="{{{1}}} ({{formatnum:{{#expr:{{{n}}}/7 round 2}}}}{{{x}}})")
assert "“ ({{formatnum}}{{{x}}})” is added" in report and "Difference 2" not in report, report[:2000]
assert "Breaks: “x” is left unfilled (1 page)" in report, report[:2000]

for call, junk in [("#expr", "1+"), ("#expr", "("), ("#expr", "9"), ("#expr", "1/3 round 9="), ("formatnum", "9"),
                   ("#iferror", "<p "), ("#iferror", ' class="error"<ref '), ("#iferror", '<p class="'), ("uc", "{{#expr:1}}")]:
    text = "{{Person|A|born=1}}.{{%s:%s1}}" % (call, junk * (MAX_PAGE_BYTES // len(junk)))
    report = preview(f"{call} of {junk!r}", {"Junk": text})
    assert "(1 changed," in report, report[:2000]

# Each of these doubles one result or breakage until the page's text is as large as it may be.
for seed, doublings in [("{{#expr:1}}", 22), ("{{{x}}}", 20)]:
    text = "{{Twice|" * doublings + seed + "}}" * doublings + " {{Person|A|born=1}}"
    report = preview(f"doubling {seed}", {"Doubled": text}, helpers={"Template:Twice": "{{{1}}}{{{1}}}"})
    assert "(1 changed," in report and "would break" not in report, report[:2000]

# This wiki has no namespace for modules. Each page has 200 citations.
lua = {"Template:Cite": "{{#invoke:Cite|web}}"}
renamed = "{{{name|{{{1}}}}}}{{#if:{{{born|}}}|, born {{{born}}}}}"
articles = {f"Page {n}": prose + "{{Person|Name %d}}" % n + prose for n in range(MANY // 5)}
report = preview("cited pages", articles, helpers=lua, wording=renamed, options=["--trust", "cite"])
assert report.split("\n")[1:] == [
    "Trusted: Module:Cite", f"Pages found: {len(articles)} (0 changed, {len(articles)} unchanged, 0 unchecked)", "",
], report

calls = "".join("{{#invoke:M%d|f}}" % n for n in range(100_000))
assert len(calls) <= MAX_PAGE_BYTES
report = preview(
    "many modules",
    {"Many": "{{Person}}" + calls, "Doubled": "{{Person}}" + "{{Twice|" * 18 + "{{#invoke:M0}}" + "}}" * 18},
    exit_code=1,
    helpers={"Template:Twice": "{{#if:x|{{{1}}}{{{1}}}}}"},
    wording=renamed,
    options=[word for n in range(10_000) for word in ["--trust", f"m{n}"]],
)
assert "(0 changed, 1 unchanged, 1 unchecked)" in report and report.count("Module:") == 10_001, report[-2000:]
assert report.endswith("but Module:M10000 could hide one (1 page)\n  Many\n"), report[-2000:]
