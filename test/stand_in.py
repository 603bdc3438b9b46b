# Stand-in storefronts for the scripts. One server plays them all, each under a path of its own.
#
#     python3 test/stand_in.py PORT    # serves them for ten minutes, as in README.md
import hashlib
import http.server
import json
import sys
import threading
import time


class Stores(http.server.ThreadingHTTPServer):
    request_queue_size = 512
    daemon_threads = True

    def __init__(self, port):
        super().__init__(("127.0.0.1", port), Handler)
        self.pages = {}  # These four are keyed by a store's name and an id.
        self.submissions = {}
        self.schedules = {}
        self.withdrawn = set()
        self.broken = set()  # These stores schedule an order, but answer 500 and withdraw nothing.
        self.failing = set()  # These answer 500 to an order, and don't schedule it.
        self.lock = threading.Lock()
        threading.Thread(target=self.serve_forever, daemon=True).start()

    # A run hangs up on the polls that are under way when its reviews end.
    def handle_error(self, *call):
        if not isinstance(sys.exc_info()[1], ConnectionError):
            super().handle_error(*call)

    def review(self, store, pages):
        missing = [page for page in pages if (store, page) not in self.pages]
        if missing:
            return {"state": "needs_pages", "missing": missing}
        if time.time() < max(self.pages[store, page] for page in pages) + 0.3:
            return {"state": "in_review"}
        return {"state": "approved", "pages": pages}

    def answer(self, method, store, kind, name, body):
        key = (store, name)
        if kind == "pages":
            self.pages.setdefault(key, time.time())
            return 200, {}
        if kind == "submissions":
            if method == "PUT":
                self.submissions[key] = json.loads(body)
            if key not in self.submissions:
                return 404, {}
            return 200, self.review(store, self.submissions[key]["pages"])

        if method == "PUT":
            if store in self.failing:
                return 500, {}
            if key in self.withdrawn:
                return 409, {}
            self.schedules[key] = json.loads(body)
        if store in self.broken:
            return 500, {}
        if method == "DELETE":
            self.schedules.pop(key, None)
            self.withdrawn.add(key)
            return 200, {}
        return (200, self.schedules[key]) if key in self.schedules else (404, {})


class Handler(http.server.BaseHTTPRequestHandler):
    protocol_version = "HTTP/1.1"
    disable_nagle_algorithm = True

    def handle_call(self):
        _, store, kind, name = self.path.split("/")
        body = self.rfile.read(int(self.headers.get("Content-Length", 0)))
        assert self.headers["Authorization"] == f"Bearer token-of-{store}"
        assert kind != "pages" or hashlib.sha256(body).hexdigest() == name
        with self.server.lock:
            status, value = self.server.answer(self.command, store, kind, name, body)

        reply = json.dumps(value).encode()
        self.send_response(status)
        self.send_header("Content-Length", str(len(reply)))
        self.end_headers()
        self.wfile.write(reply)

    do_GET = do_PUT = do_DELETE = handle_call

    def log_message(self, *_):
        pass


if __name__ == "__main__":
    Stores(int(sys.argv[1]))
    time.sleep(600)
