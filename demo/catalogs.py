"""Runs a command with two made-up catalogs on this machine, which stop when it does.

    python3 demo/catalogs.py COMMAND [ARGUMENT...]
"""
import collections
import http.server
import json
import os
import pathlib
import subprocess
import sys
import threading
import urllib.parse

PAGE_SIZE = 50


def serve(catalogs, port=0):
    """Serves each list of records below its name. Returns the settings and a count of each call."""
    index = collections.defaultdict(list)
    for name, records in catalogs.items():
        for record in records:
            keys = [("id", record["id"]), ("isbn", record.get("isbn"))]
            for field, value in keys + [("author", author) for author in record.get("authors", [])]:
                index[f"/{name}/editions", field, value].append(record)
    calls = collections.Counter()

    class Handler(http.server.BaseHTTPRequestHandler):
        protocol_version = "HTTP/1.1"
        disable_nagle_algorithm = True

        def do_GET(self):
            calls[self.path] += 1
            url = urllib.parse.urlsplit(self.path)
            query = dict(urllib.parse.parse_qsl(url.query))
            start = int(query.pop("page", 0))
            [(field, value)] = query.items()
            found = index[url.path, field, value]
            page = {"editions": found[start:start + PAGE_SIZE]}
            if start + PAGE_SIZE < len(found):
                page["next"] = str(start + PAGE_SIZE)
            body = json.dumps(page).encode()
            self.send_response(200)
            self.send_header("Content-Length", str(len(body)))
            self.end_headers()
            self.wfile.write(body)

        def log_message(self, *_):
            pass

    class Server(http.server.ThreadingHTTPServer):
        request_queue_size = 32

    server = Server(("127.0.0.1", port), Handler)
    threading.Thread(target=server.serve_forever, daemon=True).start()
    base = f"http://127.0.0.1:{server.server_port}"
    return {"CATALOG_URL": f"{base}/national", "PUBLISHERS_URL": f"{base}/publishers"}, calls


if __name__ == "__main__":
    settings, _ = serve(json.loads(pathlib.Path(__file__).with_name("records.json").read_bytes()))
    sys.exit(subprocess.run(sys.argv[1:], env={**os.environ, **settings}).returncode)
