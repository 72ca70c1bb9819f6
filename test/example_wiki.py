# Serves README.md's example wiki while a command runs, on the port of that command's --wiki.
import subprocess
import sys
import urllib.parse

import stand_in

PAGES = {
    "Template:Person": "{{{1}}}{{#if:{{{born|}}}|, born {{{born}}}}}",
    "Template:Author": "The author {{Person|{{{name}}}|born={{{year|}}}}}",
    "Ann": "{{Person|Ann|born=1950}}, paints.",
    "Bo": "{{Author|name=Bo Li|year=May 1961}} writes.",
    "Cy": "{{Person|Cy}} sings.",
}

if __name__ == "__main__":
    command = sys.argv[1:]
    stand_in.pages.update(PAGES)
    stand_in.users.extend(title for title in PAGES if title != "Template:Person")
    stand_in.serve(urllib.parse.urlsplit(command[command.index("--wiki") + 1]).port)
    sys.exit(subprocess.call(command))
