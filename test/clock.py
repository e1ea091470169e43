#!/usr/bin/env python3
"""Runs the built server on the real clock, and races a move against it in many rooms at once."""
import asyncio
import os
import re
import subprocess
import time

ROOM_COUNT = int(os.environ.get("ROOM_COUNT", 200))
WORDS = "ant art ear eat net rat sea ten east nest rest star earns stare tears treat"
PORT = int(os.environ["PORT"])
SCREEN_END = r"^(Your turn|Waiting for \w+\.$)"


async def read_until(reader, pattern):
    text = ""
    while True:
        line = (await reader.readline()).decode()
        assert line, f"the server hung up after:\n{text}"
        text += line
        if re.search(pattern, line):
            return text


async def arrive(name, room):
    reader, writer = await asyncio.open_connection("127.0.0.1", PORT)
    writer.write(f"{name}\njoin {room}\n".encode())
    await read_until(reader, f"^{name} joins")
    return reader, writer


def some_drop(screen):
    letter = re.search(r"^Bag: ([A-Z])", screen, re.M)[1]
    top_row = re.search(r"^1 \|(.{21})\|", screen, re.M)[1]
    return f"drop {letter} {'abcdefg'[top_row.index('.') // 3]}1 down\n"


async def race(number, reader, writer):
    """Returns whether ann's move was made. Each time is read on the side that's safe for its test."""
    ann, bob = f"ann{number}", f"bob{number}"
    asked = time.monotonic()
    writer.write(b"start\n")
    screen = await read_until(reader, SCREEN_END)
    started = time.monotonic()
    assert "Each turn has a limit of 1 s.\n" in screen, screen

    await asyncio.sleep(0.9 + 0.3 * number / ROOM_COUNT)
    moved = time.monotonic()
    writer.write(some_drop(screen).encode())
    heard = await read_until(reader, f"^{bob} ran out of time")
    ended = time.monotonic()

    is_made = f"{ann} drops " in heard
    assert (f"{ann} ran out of time.\n" in heard) != is_made, heard
    assert ("It isn't your turn.\n" in heard) != is_made, heard
    assert re.findall(r"Round \d+|> \w+", heard) == ["Round 1", f"> {bob}"], heard
    assert ended >= (moved if is_made else asked + 1) + 1, "bob didn't get his whole second"
    assert ended <= started + 4, "a turn lasted more than a second past the limit"
    return is_made


async def crowd():
    rooms = [
        [await arrive(f"{name}{number}", f"room{number}") for name in ("ann", "bob")]
        for number in range(ROOM_COUNT)
    ]
    made = await asyncio.gather(*(race(number, *room[0]) for number, room in enumerate(rooms)))
    print(f"{sum(made)} of {ROOM_COUNT} moves were in time")
    for room in rooms:
        for _, writer in room:
            writer.close()


def main():
    with open("words.txt", "w") as words:
        print(WORDS.replace(" ", "\n"), file=words)

    command = [os.environ["PROGRAM"], "--listen", f"127.0.0.1:{PORT}", "--words", "words.txt"]
    server = subprocess.Popen(command + ["--turn-seconds", "1"], stdout=subprocess.PIPE)
    try:
        assert server.stdout.readline().startswith(b"listening on")
        asyncio.run(asyncio.wait_for(crowd(), timeout=50))
        server.terminate()
        assert server.wait(timeout=10) == 0
    finally:
        server.kill()


main()
