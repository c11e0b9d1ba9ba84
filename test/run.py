#!/usr/bin/env python3
# Tests the built server over real sockets and files. It runs in an empty folder, with the program's
# path in PROGRAM and a free port in PORT.
import http.client
import json
import os
import subprocess
import time
from concurrent.futures import ThreadPoolExecutor

REGISTRAR = {"name": "registrar", "password": "a long test password"}


def start():
    """Starts the server, and waits until it says that it's ready."""
    settings = {"REGISTRAR_NAME": REGISTRAR["name"], "REGISTRAR_PASSWORD": REGISTRAR["password"]}
    with open("server.log", "a") as log:
        process = subprocess.Popen(
            [os.environ["PROGRAM"]], env={**os.environ, **settings}, stdout=subprocess.PIPE, stderr=log
        )
    assert process.stdout.readline(), open("server.log").read()
    return process


def call(token, method, path, body=None, status=200):
    headers = {"Content-Type": "application/json"}
    if token:
        headers["Authorization"] = f"Bearer {token}"
    connection = http.client.HTTPConnection("127.0.0.1", int(os.environ["PORT"]), timeout=60)
    connection.request(method, path, None if body is None else json.dumps(body), headers)
    response = connection.getresponse()
    text = response.read()
    connection.close()
    assert response.status == status, (method, path, response.status, text)
    return json.loads(text) if text else None


def add_house(room_count, name):
    """Returns the paths of a new house and its rooms."""
    new_house = {"owner_id": owner["id"], "address": name, "daily_budget_wh": 1_000_000}
    house = "/houses/" + call(registrar, "POST", "/houses", new_house, 201)["id"]
    room = {"name": name, "fan_watts": 30, "dehumidifier_watts": 300, "pipe_heater_watts": 60}
    ids = [call(registrar, "POST", f"{house}/rooms", room, 201)["id"] for _ in range(room_count)]
    return house, [f"{house}/rooms/{id}" for id in ids]


def add_monitor(place):
    return call(registrar, "POST", f"{place}/key", {}, 201)["key"]


def report(key, temperature, humidity):
    return call(key, "POST", "/readings", {"temperature_c": temperature, "humidity_percent": humidity})


def named_rooms(house):
    """Returns the ids of the rooms that each of the house's concerns names."""
    concerns = call(registrar, "GET", house)["concerns"]
    return {each["kind"]: [room["id"] for room in each["rooms"]] for each in concerns}


def timed(what, work):
    began = time.monotonic()
    result = work()
    print(f"{what}: {time.monotonic() - began:.2f} s")
    return result


server = start()
try:
    registrar = call(None, "POST", "/login", REGISTRAR)["token"]
    owner = call(None, "POST", "/join", {"name": "ann", "password": "another long password"})

    # The largest house, whose monitors all report at once.
    house, rooms = add_house(100, "𠮷" * 200)
    call(registrar, "POST", f"{house}/rooms", {"name": "one too many"}, 409)
    keys = [add_monitor(room) for room in rooms]
    report(add_monitor(f"{house}/outdoors"), -50, 100)
    with ThreadPoolExecutor(16) as pool:
        orders = timed("100 reports", lambda: list(pool.map(lambda key: report(key, -50, 100), keys)))
    assert all(each["pipe_heater"] for each in orders)
    ids = [room.rsplit("/", 1)[1] for room in rooms]
    visit = {"note": "𠮷" * 4000, "inspected_rooms": ids[1:], "cleaned_rooms": ids}
    call(registrar, "POST", f"{house}/visits", visit, 201)

    # A large registry, whose other houses are all silent.
    with ThreadPoolExecutor(16) as pool:
        timed("1,000 houses", lambda: list(pool.map(lambda n: add_house(8, f"house {n}"), range(1000))))

    # It's all really on the disk.
    server.kill()
    server.wait()
    server = timed("restart", start)
    listed = timed("visit list", lambda: call(registrar, "GET", "/visit-list?limit=200"))
    assert listed["total"] == 1001 and len(listed["houses"]) == 200
    assert [room["id"] for room in listed["houses"][0]["concerns"][0]["rooms"]] == ids[:1]
    page = timed("houses", lambda: call(owner["token"], "GET", "/houses?limit=200"))
    assert len(page["houses"][0]["rooms"]) == 100 and page["next"]
    assert call(owner["token"], "GET", f"{house}/visits")["visits"][0]["note"] == visit["note"]
    assert report(keys[0], 70, 0)["pipe_heater"]  # There's still a hard frost outside.

    # Every heater is refused, and stays listed until its room reports under a higher budget.
    call(owner["token"], "PUT", f"{house}/budget", {"daily_budget_wh": 0}, 204)
    orders = timed("100 refusals", lambda: [report(key, 2, 110) for key in keys])
    assert not any(each["pipe_heater"] for each in orders)
    call(owner["token"], "PUT", f"{house}/budget", {"daily_budget_wh": 1_000_000}, 204)
    assert report(keys[0], 2, 110)["pipe_heater"]
    assert named_rooms(house)["no_frost_protection"] == ids[1:]

    # The largest visit drains every room, and all of them are unchecked once the water is back.
    call(owner["token"], "PUT", f"{house}/water", {"wanted": "drained"}, 204)
    assert named_rooms(house)["to_drain"] == ids
    visit.update(water="off", drained_rooms=ids, inspected_rooms=ids)
    timed("draining", lambda: call(registrar, "POST", f"{house}/visits", visit, 201))
    orders = timed("100 drained reports", lambda: [report(key, -50, 60) for key in keys])
    assert not any(each["pipe_heater"] for each in orders) and named_rooms(house) == {}
    timed("wish", lambda: call(owner["token"], "PUT", f"{house}/water", {"wanted": "on"}, 204))
    assert named_rooms(house) == {"to_turn_on": ids}
    timed("refilling", lambda: call(registrar, "POST", f"{house}/visits", {"water": "on"}, 201))
    assert named_rooms(house) == {"unchecked_pipes": ids}

    # The longest airing runs every fan, until it's ended.
    report(add_monitor(f"{house}/outdoors"), 15, 60)
    for minutes in [240, 0]:
        timed("airing", lambda: call(owner["token"], "PUT", f"{house}/airing", {"minutes": minutes}, 204))
        assert (call(registrar, "GET", house)["airing_until"] is None) == (minutes == 0)
        orders = timed("100 dry reports", lambda: [report(key, 20, 60) for key in keys])
        assert all(each["fan"] == (minutes > 0) for each in orders)

    # Every room is renamed, and keeps its heater. Then every humidity sensor and every heater fails.
    timed("100 renamings", lambda: [call(registrar, "PUT", room, {"name": "𩸽" * 200}, 204) for room in rooms])
    for _ in range(2):
        with ThreadPoolExecutor(16) as pool:
            orders = timed("100 faulty reports", lambda: list(pool.map(lambda key: report(key, 1, None), keys)))
        assert all(each["pipe_heater"] for each in orders)
    assert report(keys[0], 1, 10**4000)["pipe_heater"]
    assert named_rooms(house) == {"failing_heater": ids, "unchecked_pipes": ids, "silent": ids}
    timed("inspection", lambda: call(registrar, "POST", f"{house}/visits", {"inspected_rooms": ids}, 201))
    assert named_rooms(house) == {"silent": ids}

    # The longest password.
    passwords = {"old_password": "another long password", "new_password": "𠮷" * 1024}
    token = timed("new password", lambda: call(owner["token"], "PUT", "/password", passwords))["token"]
    call(owner["token"], "GET", house, status=401)
    call(token, "GET", house)
    call(None, "POST", "/login", {"name": "ann", "password": passwords["new_password"]})

    call(registrar, "DELETE", house, status=204)

    server.terminate()
    assert server.wait(30) == 0
finally:
    server.kill()
