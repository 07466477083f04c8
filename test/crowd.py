#!/usr/bin/env python3
"""Plays the built server at its largest for over a season: a shop on every plot, bridges and
festivals, and hundreds of onlookers. Every shop is closed and reopened first. Then it checks a
kill, that no key is on the disk, a client that leaves work behind, a web page's POST, a clean stop,
a backup, a day that's too short, and more visitors than a small machine has room for."""
import os
import re
import resource
import shutil
import socket
import subprocess
import time
from collections import Counter
from concurrent.futures import ThreadPoolExecutor
from pathlib import Path

PROGRAM, PORT = os.environ["PROGRAM"], int(os.environ["PORT"])
PLOTS = [f"{district}{number}" for district in "ABCDEFGH" for number in range(1, 9)]
servers = []


def command(data, day="1h"):
    return [PROGRAM, "--listen", f"127.0.0.1:{PORT}", "--data", data, "--day", day]


def start(data="data", **settings):
    env = {**os.environ, **settings}
    servers.append(subprocess.Popen(command(data), stdout=subprocess.PIPE, text=True, env=env))
    assert servers[-1].stdout.readline().startswith("listening on")
    return servers[-1]


class Client:
    def __init__(self, may_be_refused=False):
        self.stream = socket.create_connection(("127.0.0.1", PORT), timeout=60).makefile("rw")
        self.greeting = self.read()
        assert self.greeting.startswith("Welcome") or may_be_refused

    def read(self):
        message = ""
        while (line := self.stream.readline()) not in ("\n", ""):
            message += line
        return message

    def send(self, line):
        self.stream.write(line + "\r\n")
        self.stream.flush()
        return self.read()


def fill_city(players):
    """Gives each free plot's shop to a player of its own, who also tries a bridge and a festival.
    On each raft's last plot, opening the shop mustn't change the forecast or the favors that they
    had for it."""
    trades = dict(re.findall(r"^(\w) [\w ]+? +\d  (\w+),", players[0].send("districts"), re.M))
    taken = re.findall(r" at (\w\d) ", players[0].send("shops"))
    for number, (player, plot) in enumerate(zip(players, [p for p in PLOTS if p not in taken])):
        good, guests = trades[plot[0]], "ABCDEFGH".replace(plot[0], "")[number % 7]
        promise = player.send(f"forecast {plot} {guests} {good}") if plot[1] == "8" else None
        favors = player.send(f"favors {plot} {good}") if plot[1] == "8" else None
        assert player.send(f"open {plot} {good}").startswith("You opened")
        if promise is not None:
            assert promise.startswith("As things stand"), promise
            assert player.send(f"forecast {plot} {guests}") == promise
            assert player.send("favors") == favors
        assert player.send(f"festival {plot} {guests}").startswith("You invited")
        any(player.send(f"bridge {plot} {other}").startswith("You built") for other in PLOTS)


def check_reopening(players):
    """Everyone closes their shop at once, and then reopens it, with the newest going first."""
    views = [players[0].send(query) for query in ["shops", "favors"]]
    keepers = [(p, re.search(r" at (\w\d)", p.send("me"))[1]) for p in reversed(players)]
    for verb, reply, listed in [("close", "You closed", 5), ("reopen", "You reopened", 64)]:
        began = time.monotonic()
        with ThreadPoolExecutor(20) as pool:
            replies = list(pool.map(lambda keeper: keeper[0].send(f"{verb} {keeper[1]}"), keepers))
        print(f"{len(keepers)} of {verb}: {time.monotonic() - began:.2f}s")
        assert all(it.startswith(reply) for it in replies), replies
        assert len(players[0].send("shops").splitlines()) == 1 + listed
    assert [players[0].send(query) for query in ["shops", "favors"]] == views


def check_closed_shop(keeper):
    """What a keeper is told about their closed shop is what they were told while it was open."""
    good, plot = re.search(r"keeps (\w+) at (\w\d)", keeper.send("me")).groups()
    heading = f"This is for your closed {good} at {plot}, if you reopen it.\n"
    guests = "B" if plot[0] == "A" else "A"
    listed = re.search(rf"{good} at {plot} +\w+ +(\d+)  (.+)", keeper.send("shops"))
    favors, promise = keeper.send("favors"), keeper.send(f"forecast {plot} {guests}")
    assert keeper.send(f"close {plot}").startswith("You closed")

    began = time.monotonic()
    scouted = keeper.send(f"scout {plot} {good}")
    assert scouted.startswith(f"{heading}Today {good} at {plot} would take {listed[1]} coin")
    assert scouted.endswith(f"Customers: {listed[2]}.\n")
    assert keeper.send(f"favors {plot} {good}") == heading + favors
    assert keeper.send(f"forecast {plot} {guests} {good}") == heading + promise
    print(f"three questions about a closed shop: {time.monotonic() - began:.2f}s")
    assert keeper.send(f"reopen {plot}").startswith("You reopened")


def check_dawn(report, day):
    assert report.startswith(f"Dawn of day {day}."), report
    chart = "".join(line for line in report.splitlines() if "|" in line)
    assert sorted(re.findall(r"[A-H][1-8]", chart)) == PLOTS, report
    for before, after in re.findall(r"from (\d+) steps to (\d+)", report):
        assert int(after) < int(before), report


def play_season(players, onlookers):
    """Plays eleven nights. Each dawn has the favors that were foretold, and renown is their sum."""
    renown = Counter()
    for day in range(2, 13):
        if day == 3:  # Until now, every shop's plot has had a festival.
            check_closed_shop(players[0])
        foretold = re.findall(r"would favor (.+) steps away", onlookers[0].send("favors"))
        for player in players:
            assert player.send("sleep").startswith("You turn in.")
        for client in players + onlookers:
            check_dawn(report := client.read(), day)
            assert len(foretold) == 8 and re.findall(r"'s (.+) steps away", report) == foretold

        for name, gain in re.findall(r"favors (\w+)'s .+: (\d) renown", report):
            renown[name] += int(gain)
        ranking = sorted(renown.items(), key=lambda entry: (-entry[1], entry[0]))
        if day == 11:
            most = ranking[0][1]
            champions = " and ".join(name for name, total in ranking if total == most)
            result = f"Season 1 went to {champions}, with {most} renown.\n"
            assert result in report and onlookers[0].send("champions") == result
            renown, ranking = Counter(), []

        listed = re.findall(r"^(\w+) +(\d+)$", onlookers[0].send("season"), re.M)
        assert [(name, int(total)) for name, total in listed] == ranking[:10]


def check_leaving(login, witness):
    """A player who hangs up is gone at once, however much they asked for. The witness is the only
    other player."""
    leaver = Client()
    assert leaver.send(login).startswith("Welcome back")
    assert "2 more players" in witness.send("today")
    assert leaver.send("forecast B5 H").startswith("As things stand")
    leaver.stream.write("forecast B5 H\n" * 1000)
    leaver.stream.close()
    deadline = time.monotonic() + 5
    while "1 more player" not in witness.send("today"):
        assert time.monotonic() < deadline, "the server is still working for a player who has left"
        time.sleep(0.05)


def check_backup(name, login):
    """Copies the data after a clean stop, as README.md says to. The player is the latest to join."""
    server = start(shutil.copytree("data", "whole"))
    assert Client().send(login).startswith("Welcome back")
    server.kill()
    server.wait()

    files = Path(shutil.copytree("data", "cut")).iterdir()
    [log] = [path for path in files if name.encode() in path.read_bytes()]
    os.truncate(log, log.read_bytes().rindex(name.encode()))
    assert subprocess.run(command("cut"), timeout=30).returncode == 4


def check_short_day():
    """A server that refuses its settings leaves no data folder behind."""
    refused = subprocess.run(command("unused", day="500ms"), capture_output=True, timeout=30)
    message = refused.stderr.splitlines()[0]  # A development build follows it with a trace.
    assert (refused.returncode, message) == (2, b"error: --day: has to be at least 1s"), refused
    assert not Path("unused").exists()


def check_full_harbor():
    """Visitors are turned away before they use up the memory that the players need."""
    server = start(STET_MEMORY="64M")
    player = Client()
    assert player.send("join late").startswith("Welcome, late.")
    visitors = []
    while (visitor := Client(may_be_refused=True)).greeting.startswith("Welcome"):
        assert len(visitors) < 2000, "nobody was turned away"
        assert visitor.send("shops").startswith("shop")
        visitors.append(visitor)

    assert visitor.greeting == "The harbor is full. Try again later.\n"
    assert len(visitors) >= 400
    assert player.send("sleep").startswith("You turn in.")
    for client in [player] + visitors:
        check_dawn(client.read(), 13)
    server.kill()
    server.wait()


def main():
    most_files = resource.getrlimit(resource.RLIMIT_NOFILE)[1]
    resource.setrlimit(resource.RLIMIT_NOFILE, (min(most_files, 4096), most_files))

    check_short_day()
    server = start()
    players = [Client() for _ in range(59)]
    logins = [p.send(f"join p{i}").split("with: ")[1].strip() for i, p in enumerate(players)]
    onlookers = [Client() for _ in range(300)]
    fill_city(players)
    assert len(players[0].send("shops").splitlines()) == 1 + 64
    check_reopening(players)

    with ThreadPoolExecutor(20) as pool:
        for query in ["map", "shops", "bridges", "top", "walk A1 H8", "forecast B5 H", "favors"]:
            began = time.monotonic()
            replies = set(pool.map(lambda client: client.send(query), onlookers[:40]))
            assert len(replies) == 1 and not replies.pop().startswith("No:"), query
            print(f"40 of {query}: {time.monotonic() - began:.2f}s")

    play_season(players, onlookers)

    lasting = ["me", "dawn", "shops", "season", "champions"]
    saved = [players[0].send(query) for query in lasting]
    server.kill()
    server.wait()
    on_disk = b"".join(path.read_bytes() for path in Path("data").rglob("*") if path.is_file())
    assert b"p58" in on_disk and not any(login.split()[2].encode() in on_disk for login in logins)
    server = start()
    player = Client()
    assert player.send(logins[0]).startswith("Welcome back")
    assert [player.send(query) for query in lasting] == saved
    check_leaving(logins[1], player)

    try:
        assert Client().send("POST / HTTP/1.1\r\nHost: a\r\n\r\njoin page") == ""
    except ConnectionResetError:
        pass  # The server closes the connection without reading all of it.
    welcome = Client().send("join page")
    assert welcome.startswith("Welcome, page.")

    server.terminate()
    assert player.read() == "The server is shutting down.\n"
    assert server.wait(10) == 0

    check_backup("page", welcome.split("with: ")[1].strip())
    check_full_harbor()


try:
    main()
finally:
    for process in servers:
        process.kill()
