#!/usr/bin/env python3
"""Runs the built server with a huge word list, and plays many whole matches on it at once."""
import asyncio
import random
import re
import time

from harness import arrive, empty_squares, read_until, serve

WORD_COUNT = 500_000
ROOM_COUNT = 50


def random_drop(screen, rng):
    letters = re.findall(r"([A-Z]):\d", screen)
    return f"drop {rng.choice(letters)} {rng.choice(empty_squares(screen))} {rng.choice('lrud')}\n"


async def play(reader, writer, rng):
    """Plays one seat to the end, and returns the last floor and the result."""
    while True:
        screen = await read_until(reader, r"^(Your turn|Waiting for \w+\.|Type start for another)")
        if "Type start for another" in screen:
            return screen.splitlines()[-12:]
        if "Your turn" in screen:
            writer.write(random_drop(screen, rng).encode())


async def play_room(number):
    names = [f"r{number}p{seat}" for seat in range(2 + number % 3)]
    players = [await arrive(name, f"room{number}", line_end="\r\n") for name in names]
    players[0][1].write(b"start\n")
    rng = random.Random(number)
    results = await asyncio.gather(*(play(reader, writer, rng) for reader, writer in players))
    assert all(result == results[0] for result in results), results
    assert re.search(r"(wins|share the win)!$", results[0][-2]), results[0]
    for _, writer in players:
        writer.close()


async def crowd():
    began = time.monotonic()
    await asyncio.gather(*map(play_room, range(ROOM_COUNT)))
    print(f"{ROOM_COUNT} matches took {time.monotonic() - began:.1f} s")


def write_huge_list(path):
    rng = random.Random(0)
    with open(path, "w") as words:
        for _ in range(WORD_COUNT):
            print("".join(rng.choices("abcdefghijklmnopqrstuvwxyz", k=rng.randint(2, 9))), file=words)


write_huge_list("huge.txt")
serve(crowd, "huge.txt", timeout=50)
