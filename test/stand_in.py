# A small stand-in for MediaWiki on a real socket, and a way to run the built program, $PROGRAM, against it.
import functools
import http.server
import json
import os
import subprocess
import threading
import time
import urllib.parse

MAX_PAGE_BYTES = 2 << 20
FUNCTIONS = ["if", "expr", "ifexpr", "iferror", "formatnum", "uc", "invoke"]
SITE = {
    "general": {"lang": "en"},
    "namespaces": {
        "0": {"id": 0, "name": "", "case": "first-letter"},
        "10": {"id": 10, "name": "Template", "case": "first-letter"},
    },
    "namespacealiases": [],
    "magicwords": [
        *({"name": name, "aliases": [name]} for name in FUNCTIONS),
        {"name": "redirect", "aliases": ["#REDIRECT"]},
        {"name": "subst", "aliases": ["SUBST:"]},
    ],
    "functionhooks": FUNCTIONS,
    "variables": [],
    "extensiontags": ["<ref>", "<nowiki>", "<gallery>", "<pages>"],
}
pages = {}
users = []
broken_statuses = []  # The next calls get these, each with a body that breaks off.


def listed(title):
    return {"ns": 10 if title.startswith("Template:") else 0, "title": title}


def latest(title):
    if title not in pages:
        return {**listed(title), "missing": True}
    slots = {"main": {"contentmodel": "wikitext", "content": pages[title]}}
    saved = "2020-01-01T00:00:00Z"
    return {**listed(title), "touched": saved, "revisions": [{"timestamp": saved, "slots": slots}]}


def answer(fields):
    if "meta" in fields:
        return {"curtimestamp": "2027-01-09T12:00:01Z", "query": SITE}
    if "list" in fields:
        return {"query": {"logevents": []}}
    titles = fields["titles"].split("|")
    if fields["prop"] == "revisions|info":
        return {"query": {"pages": [latest(title) for title in titles]}}

    # As in MediaWiki, the template's list has its indirect users too.
    found = users if "Template:Person" in titles else []
    start = int(fields.get("ticontinue", 0))
    part = {"transcludedin": [listed(title) for title in found[start:start + 500]]}
    reply = {"query": {"pages": [{**listed(title), **(part if title == "Template:Person" else {})} for title in titles]}}
    if start + 500 < len(found):
        reply["continue"] = {"ticontinue": str(start + 500), "continue": "||"}
    return reply


class Wiki(http.server.BaseHTTPRequestHandler):
    protocol_version = "HTTP/1.1"
    disable_nagle_algorithm = True

    def do_POST(self):
        assert self.path == "/w/api.php", self.path
        form = self.rfile.read(int(self.headers["Content-Length"])).decode()
        body = json.dumps(answer(dict(urllib.parse.parse_qsl(form)))).encode()
        self.close_connection = bool(broken_statuses)
        self.send_response(broken_statuses.pop() if broken_statuses else 200)
        self.send_header("Content-Length", str(len(body) + self.close_connection))
        self.end_headers()
        self.wfile.write(body)

    def log_message(self, *_):
        pass


# Starts the wiki, unless it's running. It stops when this process does.
@functools.cache
def serve(port):
    server = http.server.ThreadingHTTPServer(("127.0.0.1", port), Wiki)
    threading.Thread(target=server.serve_forever, daemon=True).start()
    return f"http://127.0.0.1:{server.server_port}/w/api.php"


def filled(piece):
    return piece * ((MAX_PAGE_BYTES - 100) // len(piece))


def preview(label, articles, exit_code=0, helpers={}, wording="{{{1}}}\n", options=[]):
    pages.clear()
    pages.update({"Template:Person": "{{{1}}}{{#if:{{{born|}}}|, born {{{born}}}}}", **helpers, **articles})
    users[:] = articles
    with open("person.txt", "w") as proposal:
        proposal.write(wording)

    address = serve(int(os.environ["PORT"]))
    started = time.time()
    run = subprocess.run([os.environ["PROGRAM"], *options, "--wiki", address, "Person", "person.txt"],
                         capture_output=True, text=True, timeout=120)
    print(f"{label}: {time.time() - started:.1f} s")
    assert run.returncode == exit_code, (label, run.returncode, run.stderr, run.stdout[:2000])
    return run.stdout + run.stderr
