#!/usr/bin/env python3
# Runs the built program on replies that break off, which takes a real socket.
from stand_in import broken_statuses, preview

broken_statuses[:] = [200, 503]
report = preview("replies that break off", {"Ann": "{{Person|Ann|born=1950}}"})
assert "(1 changed," in report and not broken_statuses, report
