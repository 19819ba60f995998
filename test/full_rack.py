#!/usr/bin/env python3
"""Runs the built rack over real sockets, with the largest rig that it accepts."""
import json
import os
import random
import socket
import struct
import subprocess
import time

CIRCUITS = 512
LIMIT = 1000
WATTAGES = [25, 40, 60, 100, 150, 300, 500, 575, 650, 1000, 2000, 5000]
WATCHED = 512  # the only safety circuit


def wiring(number):
    return {
        "number": number,
        "phase": number % 3 + 1,
        "lamps": WATTAGES if number == WATCHED else [5000] * 12,
        "breaker_amps": 1000,
        "priority": "safety" if number == WATCHED else ["high", "normal", "low"][number // 3 % 3],
        "curve": ["linear", "square", "s_curve"][number // 9 % 3],
    }


def send_frame(levels):
    header = b"Art-Net\0" + struct.pack("<H", 0x5000) + struct.pack(">HBBHH", 14, 0, 0, 0, len(levels))
    desk.send(header + bytes(levels))


def ask(command):
    desk.send(command.encode())
    reply = desk.recv(65536).decode()
    assert len(reply) <= 1400, len(reply)
    first, *lines = reply.splitlines()
    assert first == f"ok {command}", reply
    return [dict(field.split("=") for field in line.split()) for line in lines]


def all_lines(verb):
    listed, first = [], "1"
    while first:
        page = ask(f"{verb} {first}")
        listed += [line for line in page if "circuit" in line]
        first = page[-1].get("next")
    return listed


def all_pages(verb):
    return [int(line["circuit"]) for line in all_lines(verb)]


def wait_for(verb="status", **wanted):
    deadline = time.monotonic() + 20
    while True:
        line = ask(f"{verb} {WATCHED}")[-1]
        if wanted.items() <= line.items():
            return
        assert time.monotonic() < deadline, line
        time.sleep(0.1)


def check():
    # The stage flashes at the full DMX rate, while the safety circuit stays at full.
    chance = random.Random(1)
    for _ in range(3 * 44):
        send_frame([chance.choice([0, 40, 255]) for _ in range(CIRCUITS - 1)] + [255])
        time.sleep(1 / 44)

    send_frame([255] * CIRCUITS)
    wait_for(state="on", normal=str(sum(WATTAGES)), lamps="ok")
    ask(f"blow {WATCHED} 8")
    wait_for(lamps="lost", likely="1x575")

    # Junk of any size is ignored.
    for size in [0, 1, 17, 64, 530, 1024, 65000]:
        desk.send(chance.randbytes(size))

    assert all_pages("status") == list(range(1, CIRCUITS + 1))

    assert ask("faults")[0]["faults"] == "1"
    for phase in ask("phases"):
        assert LIMIT - 1 <= float(phase["amps"]) <= float(phase["peak"]) <= LIMIT, phase


def check_rig():
    """Every circuit is checked while it's lit, and then one in the dark."""
    ask("check")
    wait_for("results", lamps="lost", likely="1x575")
    assert all_pages("results") == list(range(1, CIRCUITS + 1))

    send_frame([0] * CIRCUITS)
    ask(f"fit {WATCHED} 8 575")
    assert ask("results")[0]["untested"] == "1"
    ask(f"check {WATCHED}")
    wait_for(state="testing", output="50.0")
    ask("check")
    wait_for("results", lamps="ok")
    ask("cancel")
    assert ask("results")[0]["left"] == "0"


def check_tops():
    """Every circuit is given a top, which makes each line of a poll longer."""
    tops = {number: 50 + number % 50 for number in range(1, CIRCUITS + 1)}
    send_frame([255] * CIRCUITS)
    for number, top in tops.items():
        ask(f"top {number} {top}")

    wait_for(top="62", state="on", output="62.0", normal=str(sum(WATTAGES)), lamps="ok")
    lines = all_lines("status")
    assert {int(line["circuit"]): int(line["top"]) for line in lines} == tops
    assert all(float(line["output"]) <= int(line["top"]) for line in lines)


def check_flood():
    """One address that uses up its commands leaves another's alone."""
    with socket.socket(socket.AF_INET, socket.SOCK_DGRAM) as flooder:
        flooder.bind(("127.0.0.2", 0))
        flooder.connect(desk.getpeername())
        flooder.settimeout(0.1)
        for _ in range(3000):
            flooder.send(b"phases")
            try:
                flooder.recv(65536)
            except socket.timeout:
                break

    for _ in range(300):
        ask("phases")


with open("rig.json", "w") as file:
    circuits = [wiring(number) for number in range(1, CIRCUITS + 1)]
    json.dump({"volts": 100, "phase_limit_amps": [LIMIT] * 3, "circuits": circuits}, file)

command = [os.environ["PROGRAM"], "--listen", "127.0.0.1:0", "--rig", "rig.json"]
rack = subprocess.Popen(command, stdout=subprocess.PIPE, text=True)
try:
    desk = socket.socket(socket.AF_INET, socket.SOCK_DGRAM)
    desk.settimeout(10)
    desk.connect(("127.0.0.1", int(rack.stdout.readline().rsplit(":", 1)[1])))
    check()
    check_rig()
    check_tops()
    check_flood()
    rack.terminate()
    assert rack.wait(10) == 0
finally:
    rack.kill()
