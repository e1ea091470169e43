#!/usr/bin/env python3
"""Runs the built server on the real clock, and races a move against it in many rooms at once."""
import asyncio
import os
import re
import time

from harness import arrive, read_until, serve, some_drop

ROOM_COUNT = int(os.environ.get("ROOM_COUNT", 200))
WORDS = "ant art ear eat net rat sea ten east nest rest star earns stare tears treat"
SCREEN_END = r"^(Your turn|Waiting for \w+\.$)"


async def race(number, reader, writer):
    """Returns whether ann's move was made. Each time is read on the side that's safe for its test."""
    ann, bob = f"ann{number}", f"bob{number}"
    asked = time.monotonic()
    writer.write(b"start\n")
    screen = await read_until(reader, SCREEN_END)
    started = time.monotonic()
    assert "Each turn has a limit of 1 s.\n" in screen, screen

    await asyncio.sleep(0.9 + 0.3 * number / ROOM_COUNT)
    moved = time.monotonic()
    writer.write(some_drop(screen).encode())
    heard = await read_until(reader, f"^{bob} ran out of time")
    ended = time.monotonic()

    is_made = f"{ann} drops " in heard
    assert (f"{ann} ran out of time.\n" in heard) != is_made, heard
    assert ("It isn't your turn.\n" in heard) != is_made, heard
    assert re.findall(r"Round \d+|> \w+", heard) == ["Round 1", f"> {bob}"], heard
    assert ended >= (moved if is_made else asked + 1) + 1, "bob didn't get his whole second"
    assert ended <= started + 4, "a turn lasted more than a second past the limit"
    return is_made


async def crowd():
    rooms = [
        [await arrive(f"{name}{number}", f"room{number}") for name in ("ann", "bob")]
        for number in range(ROOM_COUNT)
    ]
    made = await asyncio.gather(*(race(number, *room[0]) for number, room in enumerate(rooms)))
    print(f"{sum(made)} of {ROOM_COUNT} moves were in time")
    for room in rooms:
        for _, writer in room:
            writer.close()


with open("words.txt", "w") as words:
    print(WORDS.replace(" ", "\n"), file=words)

serve(crowd, "words.txt", "--turn-seconds", "1", timeout=50)
