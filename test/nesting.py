#!/usr/bin/env python3
# Runs the built program on pages that nest or multiply until it stops them.
from stand_in import preview

report = preview(
    "pages that nest or multiply",
    {
        "Deep": "{{Person|" * 150_000 + "}}" * 150_000,
        "Braces": "{" * 1_000_000 + "}" * 1_000_000,
        "Bomb": "{{B0}}",
        "Plain": "{{Person|A|born=1}}",
    },
    exit_code=1,
    helpers={**{f"Template:B{n}": "{{B%d}}" % (n + 1) * 2 for n in range(60)}, "Template:B60": ""},
)
assert "(1 changed, 0 unchanged, 3 unchecked)" in report, report
assert "nest too deeply (2 pages)" in report and "too large (1 page)" in report, report
