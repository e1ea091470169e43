#!/usr/bin/env python3
"""Runs the built server with a huge word list, and plays many whole matches on it at once."""
import asyncio
import os
import random
import re
import subprocess
import time

WORD_COUNT = 500_000
ROOM_COUNT = 50
PORT = int(os.environ["PORT"])


async def read_until(reader, pattern):
    text = ""
    while True:
        line = (await reader.readline()).decode()
        assert line, f"the server hung up after:\n{text}"
        text += line
        if re.search(pattern, line):
            return text


async def arrive(name, room):
    reader, writer = await asyncio.open_connection("127.0.0.1", PORT)
    writer.write(f"{name}\r\njoin {room}\r\n".encode())
    await read_until(reader, f"^{name} joins")
    return reader, writer


def random_drop(screen, rng):
    rows = re.findall(r"^\d \|(.{21})\|", screen, re.M)[-7:]
    empty = [f"{'abcdefg'[x]}{y + 1}" for y in range(7) for x in range(7) if rows[y][3 * x + 1] == "."]
    letters = re.findall(r"([A-Z]):\d", screen)
    return f"drop {rng.choice(letters)} {rng.choice(empty)} {rng.choice('lrud')}\n"


async def play(reader, writer, rng):
    """Plays one seat to the end, and returns the last floor and the result."""
    while True:
        screen = await read_until(reader, r"^(Your turn|Waiting for \w+\.|Type start for another)")
        if "Type start for another" in screen:
            return screen.splitlines()[-12:]
        if "Your turn" in screen:
            writer.write(random_drop(screen, rng).encode())


async def play_room(number):
    players = [await arrive(f"r{number}p{seat}", f"room{number}") for seat in range(2 + number % 3)]
    players[0][1].write(b"start\n")
    rng = random.Random(number)
    results = await asyncio.gather(*(play(reader, writer, rng) for reader, writer in players))
    assert all(result == results[0] for result in results), results
    assert re.search(r"(wins|share the win)!$", results[0][-2]), results[0]
    for _, writer in players:
        writer.close()


async def crowd():
    await asyncio.wait_for(asyncio.gather(*map(play_room, range(ROOM_COUNT))), timeout=50)


def main():
    rng = random.Random(0)
    with open("huge.txt", "w") as words:
        for _ in range(WORD_COUNT):
            print("".join(rng.choices("abcdefghijklmnopqrstuvwxyz", k=rng.randint(2, 9))), file=words)

    command = [os.environ["PROGRAM"], "--listen", f"127.0.0.1:{PORT}", "--words", "huge.txt"]
    server = subprocess.Popen(command, stdout=subprocess.PIPE)
    try:
        assert server.stdout.readline().startswith(b"listening on")
        began = time.monotonic()
        asyncio.run(crowd())
        print(f"{ROOM_COUNT} matches took {time.monotonic() - began:.1f} s")
        server.terminate()
        assert server.wait(timeout=10) == 0
    finally:
        server.kill()


main()
