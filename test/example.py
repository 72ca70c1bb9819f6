#!/usr/bin/env python3
# Runs the built program on README.md's example.
from stand_in import preview

report = preview("the example", {
    "Template:Author": "The author {{Person|{{{name}}}|born={{{year|}}}}}",
    "Ann": "{{Person|Ann|born=1950}}, paints.",
    "Bo": "{{Author|name=Bo Li|year=May 1961}} writes.",
    "Cy": "{{Person|Cy}} sings.",
})
assert report == """\
Template:Person, as of 2027-01-09T12:00:00.000Z
Pages found: 4 (2 changed, 2 unchanged, 0 unchecked)

Difference 1: “, born {{{born}}}” is removed (2 pages)
  Ann
  Bo
  For example, on Ann:
    - Ann, born 1950, paints.
    + Ann, paints.

Values of “born” that would now be ignored (2 pages)
  Ann: “1950”
  Bo: “May 1961”
""", report
