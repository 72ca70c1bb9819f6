#!/usr/bin/env python3
# Runs the built program on pages that double one result, breakage or value until their text is as large as
# it may be.
from stand_in import preview

for seed, doublings in [("{{#expr:1}}", 22), ("{{{x}}}", 20)]:
    text = "{{Twice|" * doublings + seed + "}}" * doublings + " {{Person|A|born=1}}"
    report = preview(f"doubling {seed}", {"Doubled": text}, helpers={"Template:Twice": "{{{1}}}{{{1}}}"})
    assert "(1 changed," in report and "would break" not in report, report[:2000]

twice = "{{{1}}}{{{1}}}"
report = preview("a doubled value", {"Doubled": "{{Person|" * 22 + "a" + "}}" * 22 + " {{Person|b|.}}"},
                 helpers={"Template:Person": twice}, wording=twice + "{{{2|}}}")
assert "(1 changed," in report, report[:2000]
