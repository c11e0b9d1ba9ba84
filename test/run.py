#!/usr/bin/env python3
# Tests the built server over real sockets and files. It runs in an empty folder, with the program's
# path in PROGRAM and a free port in PORT.
import http.client
import json
import os
import subprocess

REGISTRAR = {"name": "registrar", "password": "a long test password"}


def start():
    """Starts the server, and waits until it says that it's ready."""
    settings = {"REGISTRAR_NAME": REGISTRAR["name"], "REGISTRAR_PASSWORD": REGISTRAR["password"]}
    with open("server.log", "a") as log:
        process = subprocess.Popen(
            [os.environ["PROGRAM"]], env={**os.environ, **settings}, stdout=subprocess.PIPE, stderr=log
        )
    assert process.stdout.readline(), open("server.log").read()
    return process


def call(token, method, path, body=None, status=200):
    headers = {"Content-Type": "application/json"}
    if token:
        headers["Authorization"] = f"Bearer {token}"
    connection = http.client.HTTPConnection("127.0.0.1", int(os.environ["PORT"]), timeout=60)
    connection.request(method, path, None if body is None else json.dumps(body), headers)
    response = connection.getresponse()
    text = response.read()
    connection.close()
    assert response.status == status, (method, path, response.status, text)
    return json.loads(text) if text else None


server = start()
try:
    registrar = call(None, "POST", "/login", REGISTRAR)["token"]
    owner = call(None, "POST", "/join", {"name": "ann", "password": "another long password"})
    new_house = {"owner_id": owner["id"], "address": "家" * 200, "daily_budget_wh": 1_000_000}
    house = "/houses/" + call(registrar, "POST", "/houses", new_house, 201)["id"]

    room = {"name": "間" * 200, "fan_watts": 30, "dehumidifier_watts": 300, "pipe_heater_watts": 60}
    rooms = [f"{house}/rooms/" + call(registrar, "POST", f"{house}/rooms", room, 201)["id"] for _ in range(100)]
    call(registrar, "POST", f"{house}/rooms", room, 409)

    # The house is really on the disk.
    server.kill()
    server.wait()
    server = start()
    assert call(owner["token"], "GET", house)["address"] == new_house["address"]

    server.terminate()
    assert server.wait(30) == 0
finally:
    server.kill()
