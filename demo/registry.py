"""A registry for trying taxtable out, which follows REGISTRY.md and keeps everything in memory.

    python3 demo/registry.py PORT TOKEN
"""
import hashlib
import http.server
import json
import sys
import threading
import urllib.parse

PAGE_SIZE = 100


class Registry(http.server.ThreadingHTTPServer):
    request_queue_size = 128
    page_bytes = 32 << 20  # This is far below the protocol's limit, so that a page arrives in time.

    def __init__(self, port, token):
        super().__init__(("127.0.0.1", port), Handler)
        self.token = token
        self.lock = threading.Lock()
        self.revisions = []
        self.staged = {}
        self.sizes = {}

    def answer(self, method, url, body):
        match method, url.path.split("/")[1:]:
            case "GET", ["revisions"]:
                after = int(urllib.parse.parse_qs(url.query)["after"][0])
                return 200, {"revisions": self.page(after)}
            case "PUT", ["stages", fingerprint, part]:
                self.staged[fingerprint, int(part)] = json.loads(body)
                return 200, {}
            case "PUT", ["revisions", number]:
                return self.commit(int(number), **json.loads(body)), {}
        return 404, {}

    def page(self, after):
        """Returns as many revisions as fit. One that's larger than a page gets a page of its own."""
        revisions, size = [], len(json.dumps({"revisions": []}))
        for revision in self.revisions[after:after + PAGE_SIZE]:
            size += self.size_of(revision) + len(", ")
            if revisions and size > self.page_bytes:
                break
            revisions.append(revision)
        return revisions

    def size_of(self, revision):
        fingerprint = revision["fingerprint"]
        if fingerprint not in self.sizes:
            self.sizes[fingerprint] = len(json.dumps(revision))
        return self.sizes[fingerprint]

    def commit(self, number, fingerprint, amendment, parts):
        if number != len(self.revisions) + 1:
            return 409
        keys = [(fingerprint, part) for part in range(parts)]
        if not all(key in self.staged for key in keys):
            return 422
        pieces = [piece for key in keys for piece in self.staged.pop(key)]
        previous = self.revisions[-1]["fingerprint"] if self.revisions else ""
        lines = [json.dumps(each, separators=(",", ":"), ensure_ascii=False) for each in (amendment, pieces)]
        if hashlib.sha256("\n".join([previous, *lines]).encode()).hexdigest() != fingerprint:
            return 422
        self.revisions.append(
            {"number": number, "fingerprint": fingerprint, "amendment": amendment, "pieces": pieces})
        return 201


class Handler(http.server.BaseHTTPRequestHandler):
    protocol_version = "HTTP/1.1"
    disable_nagle_algorithm = True

    def respond(self):
        body = self.rfile.read(int(self.headers.get("Content-Length", 0)))
        status, reply = 401, {}
        if self.headers.get("Authorization") == f"Bearer {self.server.token}":
            with self.server.lock:
                status, reply = self.server.answer(self.command, urllib.parse.urlsplit(self.path), body)
        encoded = json.dumps(reply).encode()
        self.send_response(status)
        self.send_header("Content-Type", "application/json")
        self.send_header("Content-Length", str(len(encoded)))
        self.end_headers()
        self.wfile.write(encoded)

    do_GET = do_PUT = respond

    def log_message(self, *_):
        pass


if __name__ == "__main__":
    Registry(int(sys.argv[1]), sys.argv[2]).serve_forever()
