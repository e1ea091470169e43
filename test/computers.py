#!/usr/bin/env python3
"""Runs the built server with the sample list, and plays against its computers in many rooms."""
import asyncio
import os
import re
import time

from harness import arrive, connect, read_until, serve, some_drop

MATCH_COUNT = 200
BUSY_ROOM_COUNT = int(os.environ.get("ROOM_COUNT", 25))
HINT_FLOOD_COUNT = int(os.environ.get("FLOOD_COUNT", 5))
WORDS = os.path.join(os.path.dirname(os.path.abspath(__file__)), "..", "words.txt")
PROMPT = r"^(Your turn|Type start for another)"


async def open_room(name, levels):
    """Opens a room named after the guest, with a computer of each of these levels."""
    reader, writer = await arrive(name, name)
    await read_until(reader, "^Type bot")
    for level in levels:
        writer.write(f"bot {level}\n".encode())
        await read_until(reader, "Type start to play")
    return reader, writer


async def follow_hints(name, match_count):
    """Returns this guest's score and easy-1's in each match. They take turns to go first."""
    reader, writer = await open_room(name, ["easy"])
    scores = []
    for number in range(match_count):
        writer.write(b"start\n")
        heard = await read_until(reader, PROMPT)
        assert ("Waiting for easy-1." in heard) == (number % 2 == 1), heard
        while "Your turn" in heard:
            writer.write(b"hint\n")
            move = re.fullmatch(r"Try (.*\.)\n", (await reader.readline()).decode())[1]
            writer.write(f"{move}\n".encode())
            reply = await reader.readline()
            assert reply == b"\n", f"{move} was refused: {reply}"
            heard = await read_until(reader, PROMPT)
        scores.append([int(re.findall(rf"\|  {who} (\d+)", heard)[-1]) for who in (name, "easy-1")])
    writer.close()
    return scores


async def hints_beat_easy():
    rooms = await asyncio.gather(*(follow_hints(f"ann{i}", MATCH_COUNT // 10) for i in range(10)))
    scores = [score for room in rooms for score in room]
    wins = sum(mine > other for mine, other in scores)
    average = sum(mine for mine, _ in scores) / MATCH_COUNT
    print(f"hints won {wins} of {len(scores)} matches, with {average:.1f} points on average")
    assert wins >= 134 and average >= 12


async def move_at_once(reader, writer):
    """Plays a match to its result, and returns the longest wait for a move."""
    writer.write(b"start\n")
    longest = 0
    while True:
        began = time.monotonic()
        heard = await read_until(reader, f"{PROMPT}|^Waiting for hard")
        longest = max(longest, time.monotonic() - began)
        assert "ran out of time" not in heard, heard
        if "Type start for another" in heard:
            return longest
        if "Your turn" in heard:
            writer.write(some_drop(heard).encode())


async def flood_hints(name):
    reader, writer = await open_room(name, ["easy"])
    while True:
        writer.write(b"start\n" + b"hint\n" * 50 + f"leave\njoin {name}\nbot\n".encode())
        await read_until(reader, "Type start to play")


async def list_rooms(waits):
    reader, writer = await connect()
    writer.write(b"watcher\n")
    await read_until(reader, "^Hello")
    while True:
        began = time.monotonic()
        writer.write(b"rooms\nlook\n")
        await read_until(reader, "^You aren't in a room")
        waits.append(time.monotonic() - began)
        await asyncio.sleep(0.01)


async def computers_hold_nobody_up():
    rooms = [await open_room(f"bob{i}", ["hard"] * 3) for i in range(BUSY_ROOM_COUNT)]
    waits = []
    others = [list_rooms(waits)] + [flood_hints(f"cy{i}") for i in range(HINT_FLOOD_COUNT)]
    others = [asyncio.ensure_future(other) for other in others]
    longest = max(await asyncio.gather(*(move_at_once(*room) for room in rooms)))
    for other in others:
        assert not other.done(), other.exception()
        other.cancel()
    print(f"a move took at most {longest:.3f} s, and `rooms` {max(waits):.3f} s")
    assert longest < 1 and max(waits) < 1


serve(hints_beat_easy, WORDS, "--turn-seconds", "120", timeout=120)
serve(computers_hold_nobody_up, WORDS, "--turn-seconds", "1", timeout=120)
