"""Starts the built program for a script, and calls it as the admin."""
import contextlib
import json
import os
import subprocess
import time
import urllib.error
import urllib.request

TOKEN = "the-admin-token-for-scripts"
HEADERS = {
    "regions": "code,name",
    "categories": "code,name,parent",
    "products": "code,name,category",
    "unit-costs": "product,valid_from,cost",
    "invoice-lines": "invoice,line,date,region,product,quantity,amount",
    "rebates": "rebate,date,region,product,amount",
    "agreements": "agreement,region,category,product,period,amount",
}


def call(path, body=None, content_type="text/csv", method=None):
    headers = {"authorization": f"Bearer {TOKEN}", "content-type": content_type}
    request = urllib.request.Request(os.environ["URL"] + path, body, headers, method=method)
    try:
        with urllib.request.urlopen(request, timeout=150) as reply:
            return reply.status, reply.read()
    except urllib.error.HTTPError as refusal:
        return refusal.code, refusal.read()


def get(path):
    status, body = call(path)
    assert status == 200, (path, status, body)
    return json.loads(body)


def csv_file(table, rows):
    return "\n".join([HEADERS[table]] + [",".join(map(str, row)) for row in rows]).encode()


def load(table, rows):
    status, body = call(f"/{table}", csv_file(table, rows))
    assert status == 200 and json.loads(body) == {"loaded": len(rows)}, (table, status, body)


@contextlib.contextmanager
def running():
    server = subprocess.Popen([os.environ["PROGRAM"]], env={**os.environ, "ADMIN_TOKEN": TOKEN})
    try:
        deadline = time.monotonic() + 60
        while not is_up():
            assert server.poll() is None and time.monotonic() < deadline, "the server didn't start"
            time.sleep(0.1)
        yield
    finally:
        server.terminate()
        server.wait()


def is_up():
    try:
        return call("/healthz")[0] == 200
    except OSError:
        return False
