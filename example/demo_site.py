"""A stand-in for the live site, which keeps its pages in memory: python3 demo_site.py PORT"""
import http.server
import sys
import threading

pages = {}  # path -> (version, body)
lock = threading.Lock()


class Handler(http.server.BaseHTTPRequestHandler):
    protocol_version = "HTTP/1.1"
    disable_nagle_algorithm = True

    def do_GET(self):
        if self.path not in pages:
            return self.reply(404)
        version, body = pages[self.path]
        self.reply(200, body, etag=f'"{version}"')

    def do_PUT(self):
        body = self.rfile.read(int(self.headers["Content-Length"]))
        with lock:
            version, _ = pages.get(self.path, (0, None))
            if version:
                is_unchanged = self.headers["If-Match"] == f'"{version}"'
            else:
                is_unchanged = self.headers["If-None-Match"] == "*"
            if is_unchanged:
                pages[self.path] = (version + 1, body)
        self.reply(200 if is_unchanged else 412)

    def reply(self, status, body=b"", etag=None):
        self.send_response(status)
        self.send_header("Content-Length", str(len(body)))
        if etag:
            self.send_header("ETag", etag)
        self.end_headers()
        self.wfile.write(body)

    def log_message(self, *args):
        pass


class Server(http.server.ThreadingHTTPServer):
    request_queue_size = 64

    def __init__(self, port):
        super().__init__(("127.0.0.1", port), Handler)


if __name__ == "__main__":
    Server(int(sys.argv[1])).serve_forever()
