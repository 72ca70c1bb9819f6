#!/usr/bin/env python3
# Runs the built program on eight templates that all call each other.
from stand_in import preview

tangle = {f"Template:L{n}": "".join("{{L%d}}" % other for other in range(1, 9) if other != n) for n in range(1, 9)}
articles = {f"Page {n}": "{{Person}}{{L1}}" for n in range(10, 30)}
report = preview("tangled loops", articles, helpers=tangle, wording="{{Person}}", options=["--all"])
loops = [block.split("\n") for block in report.split("\n\n") if block.startswith(("Loop", "More"))]
assert "(20 changed," in report and sorted(heading.split(":")[0] for heading, *_ in loops) == [
    "Loop that the proposal makes", *["Loop with either wording"] * 10, "More loops than are listed (20 pages)",
], report[:2000]
assert all([line.strip() for line in lines] == list(articles) for _, *lines in loops), report
