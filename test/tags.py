#!/usr/bin/env python3
# Runs the built program on the largest pages of tags.
from stand_in import filled, preview

for tag in ['<gallery caption="{{a}}"/>', "<pages/>"]:
    report = preview(f"many of {tag}", {"Tags": filled(tag)}, exit_code=1)
    assert tag[:6] in report and "1 unchecked)" in report, report
