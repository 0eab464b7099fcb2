"""Starts the built program, and calls it as its admin."""
import contextlib
import decimal
import http.client
import json
import os
import subprocess
import time

TOKEN = "the-admin-token-for-scripts"


class Service:
    def __init__(self, port, token=TOKEN):
        self.port = port
        self.token = token

    def signed_in(self, token):
        return Service(self.port, token)

    def call(self, method, path, body=None):
        """Returns the status and the reply, whose numbers are exact."""
        headers = {"authorization": f"Bearer {self.token}"}
        if isinstance(body, dict):
            body = json.dumps(body, separators=(",", ":"))
            headers["content-type"] = "application/json"
        with contextlib.closing(http.client.HTTPConnection("127.0.0.1", self.port, timeout=120)) as link:
            link.request(method, path, body, headers)
            response = link.getresponse()
            reply = response.read()
        if "json" in response.getheader("content-type", ""):
            reply = json.loads(reply, parse_float=decimal.Decimal)
        return response.status, reply

    def must(self, method, path, body=None):
        status, reply = self.call(method, path, body)
        assert status < 300, (method, path, status, reply)
        return reply


@contextlib.contextmanager
def running(copy=0):
    port = int(os.environ["PORT"]) + copy
    settings = {**os.environ, "PORT": str(port), "ADMIN_TOKEN": TOKEN}
    with open(f"server-{copy}.log", "w") as log:
        process = subprocess.Popen([os.environ["PROGRAM"]], env=settings, stderr=log)
    try:
        service = Service(port)
        wait_until_ready(service)
        yield service
    finally:
        process.terminate()
        process.wait()


def wait_until_ready(service):
    for _ in range(600):
        with contextlib.suppress(ConnectionError):
            if service.call("GET", "/healthz")[0] == 200:
                return
        time.sleep(0.1)
    raise TimeoutError("the server didn't start")


def span(top, bottom):
    return {"top": top, "bottom": bottom}
