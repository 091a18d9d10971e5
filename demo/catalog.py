"""An in-memory catalog with the API in CATALOG.md, for trying the command out.

    python3 demo/catalog.py COMMAND...

serves a small collection on the loopback address while COMMAND runs, with CATALOG_URL and
CATALOG_TOKEN set for it.
"""
import json
import os
import subprocess
import sys
import threading
from collections import Counter, defaultdict
from http.server import BaseHTTPRequestHandler, ThreadingHTTPServer
from itertools import islice
from urllib.parse import parse_qsl, urlsplit

TOKEN = "demo"


class Catalog:
    def __init__(self):
        self.lock = threading.Lock()
        self.version = 0
        self.terms = {}
        self.objects = {}
        self.users = defaultdict(dict)  # For each term, its objects by id.
        self.usage_versions = Counter()
        self.old_index = {}  # For a term whose search lags, the ids that it still finds.

    def add_term(self, id, nl, en, parent=None, retired=False):
        self.terms[id] = {"id": id}
        return self.change_term(id, nl=nl, en=en, parent=parent, retired=retired)

    def change_term(self, id, **fields):
        self.terms[id].update(fields)
        self.version += 1
        return {"version": self.version}

    def add_object(self, id, title, terms, **fields):
        self.objects[id] = {"id": id, "version": 0, "title": title, "terms": [], **fields}
        self.set_tags(id, terms)

    def set_tags(self, id, terms):
        record = self.objects[id]
        for term in set(record["terms"]) ^ set(terms):
            self.usage_versions[term] += 1
            if term in terms:
                self.users[term][id] = record
            else:
                del self.users[term][id]
        record.update(terms=terms, version=record["version"] + 1)

    def delete_object(self, id):
        self.set_tags(id, [])
        del self.objects[id]

    def read(self, path, query):
        if path == "/terms":
            return 200, {"version": self.version, "terms": list(self.terms.values())}
        term = query.get("term")
        if path == "/usage":
            return 200, {"count": len(self.users[term]), "version": self.usage_versions[term]}
        if path == "/objects":
            offset, limit = int(query["offset"]), int(query["limit"])
            hits = self.old_index.get(term, self.users[term])
            ids = islice(hits, offset, offset + limit)
            page = [self.objects[id] for id in ids if id in self.objects]
            return 200, {"total": len(hits), "objects": page}
        return 404, {}

    def write(self, path, query, body):
        if int(query["vocabulary"]) != self.version:
            return 409, {}
        if path == "/terms/create":
            return 200, self.add_term(**body)
        if path == "/terms/move":
            return 200, self.change_term(body["id"], parent=body.get("parent"))
        if path == "/terms/retire":
            if body["usage_version"] != self.usage_versions[body["id"]]:
                return 409, {}
            return 200, self.change_term(body["id"], retired=True)
        if path == "/objects/retag":
            present = [c for c in body if c["id"] in self.objects]
            current = [c for c in present if self.objects[c["id"]]["version"] == c["version"]]
            for change in current:
                self.set_tags(change["id"], change["terms"])
            return 200, {"retagged": len(current)}
        return 404, {}


class Handler(BaseHTTPRequestHandler):
    protocol_version = "HTTP/1.1"
    disable_nagle_algorithm = True

    def do_GET(self):
        self.answer(self.server.catalog.read)

    def do_POST(self):
        body = json.loads(self.rfile.read(int(self.headers["Content-Length"])))
        self.answer(self.server.catalog.write, body)

    def answer(self, handle, *body):
        if self.headers["Authorization"] != f"Bearer {TOKEN}":
            return self.send_error(401)
        url = urlsplit(self.path)
        with self.server.catalog.lock:
            status, reply = handle(url.path, dict(parse_qsl(url.query)), *body)
            encoded = json.dumps(reply).encode()
        self.send_response(status)
        self.send_header("Content-Type", "application/json")
        self.send_header("Content-Length", str(len(encoded)))
        self.end_headers()
        self.wfile.write(encoded)

    def log_message(self, *_):
        pass


def run_against(catalog, command, **options):
    """Serves the catalog for as long as the command runs."""
    with ThreadingHTTPServer(("127.0.0.1", 0), Handler) as server:
        server.catalog = catalog
        threading.Thread(target=server.serve_forever, daemon=True).start()
        url = f"http://127.0.0.1:{server.server_port}"
        env = {**os.environ, "CATALOG_URL": url, "CATALOG_TOKEN": TOKEN}
        try:
            return subprocess.run(command, env=env, **options)
        finally:
            server.shutdown()


def small_museum():
    catalog = Catalog()
    catalog.add_term("places", "plaatsen", "places")
    catalog.add_term("transport", "vervoer", "transport")
    catalog.add_term("ships", "schepen", "ships", "transport")
    catalog.add_term("harbours", "havens", "harbours", "ships")
    catalog.add_term("household", "huisraad", "household goods")
    catalog.add_term("cups", "bekers", "cups", "household")
    catalog.add_term("mugs", "mokken", "mugs", "household")
    catalog.add_term("tankards", "bierpullen", "tankards", "mugs")
    catalog.add_term("plates", "borden", "plates", "household")
    catalog.add_term("metalware", "metaalwerk", "metalware", "household")
    catalog.add_term("ceramics", "keramiek", "ceramics", "household")
    catalog.add_object("NG-1", "Fluitschip", ["ships"], earliest=1640, latest=1660)
    catalog.add_object("NG-2", "Raderboot", ["ships", "harbours"], earliest=1880, latest=1880)
    catalog.add_object("NG-3", "Gezicht op het IJ", ["ships"], earliest=1840, latest=1860)
    catalog.add_object("BK-1", "Kroes", ["mugs"], materials=["tin"])
    catalog.add_object("BK-2", "Delfts bord", ["plates"], materials=["faience"])
    catalog.add_object("BK-3", "Bord met montuur", ["plates"], materials=["porselein", "zilver"])
    return catalog


if __name__ == "__main__":
    if len(sys.argv) < 2:
        sys.exit(__doc__)
    sys.exit(run_against(small_museum(), sys.argv[1:]).returncode)
