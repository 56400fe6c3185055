"""Starts the built worker beside a slow stock service, for the scripts in this folder."""
import http.server
import json
import os
import subprocess
import threading
import time


def start_stock_service(delay):
    """Returns its URL, and the time of each call. An answer's count is its number among them."""
    calls = []

    class Handler(http.server.BaseHTTPRequestHandler):
        def do_GET(self):
            calls.append(time.monotonic())
            body = json.dumps({"available": len(calls)}).encode()
            time.sleep(delay)
            try:
                self.send_response(200)
                self.send_header("content-length", str(len(body)))
                self.end_headers()
                self.wfile.write(body)
            except ConnectionError:
                pass  # The worker has given up on this call.

        def log_message(self, *_):
            pass

    server = http.server.ThreadingHTTPServer(("127.0.0.1", 0), Handler)
    threading.Thread(target=server.serve_forever, daemon=True).start()
    return f"http://127.0.0.1:{server.server_port}", calls


def start_worker(show, stock_url, **streams):
    with open("show.json", "w") as file:
        json.dump(show, file)
    environment = {**os.environ, "STOCK_URL": stock_url}
    return subprocess.Popen([os.environ["PROGRAM"], "show.json"], env=environment, **streams)


def run_worker(show, stock_url, stdin=subprocess.PIPE, piped=None, timeout=120):
    """Runs it on a file, or on the `piped` bytes. Expects exit code 0, and returns its messages."""
    worker = start_worker(show, stock_url, stdin=stdin, stdout=subprocess.PIPE)
    output, _ = worker.communicate(piped, timeout=timeout)
    assert worker.returncode == 0
    return [json.loads(each) for each in output.splitlines()]


def line(kind, **fields):
    return json.dumps({"type": kind, **fields}, ensure_ascii=False).encode() + b"\n"
