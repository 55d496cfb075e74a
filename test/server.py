"""Starts the built server, and calls it as its first manager. The scripts beside this import it."""
import http.client
import json
import os
import subprocess


class Server:
    def __enter__(self):
        self.start()
        self.token = self.call("POST", "/login", {"name": "quinn", "password": "a long password"})["token"]
        return self

    def __exit__(self, *_):
        self.process.terminate()
        assert self.process.wait(20) == 0, "the server didn't stop cleanly"

    token = None

    def start(self):
        settings = {**os.environ, "MANAGER_NAME": "quinn", "MANAGER_PASSWORD": "a long password"}
        with open("server.log", "a") as log:
            self.process = subprocess.Popen(
                [os.environ["PROGRAM"]], env=settings, stdout=subprocess.PIPE, stderr=log)
        assert self.process.stdout.readline(), "the server didn't start"
        self.connection = http.client.HTTPConnection("127.0.0.1", int(os.environ["PORT"]), timeout=60)

    def crash_and_restart(self):
        self.process.kill()
        self.process.wait()
        self.start()

    def call(self, method, path, body=None, expect=(200, 201)):
        headers = {"content-type": "application/json"}
        if self.token:
            headers["authorization"] = "Bearer " + self.token
        self.connection.request(method, path, None if body is None else json.dumps(body), headers)
        response = self.connection.getresponse()
        text = response.read()
        assert response.status in expect, (method, path, response.status, text)
        return json.loads(text) if text else None
