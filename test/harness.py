"""What the scripts here share. It has no #! line, so stet doesn't run it as one of them."""
import asyncio
import os
import re
import subprocess

PORT = int(os.environ["PORT"])


def serve(scenario, words, *options, timeout):
    """Runs an async scenario against a fresh server, which then has to shut down cleanly."""
    command = [os.environ["PROGRAM"], "--listen", f"127.0.0.1:{PORT}", "--words", words, *options]
    server = subprocess.Popen(command, stdout=subprocess.PIPE)
    try:
        assert server.stdout.readline().startswith(b"listening on")
        asyncio.run(asyncio.wait_for(scenario(), timeout))
        server.terminate()
        assert server.wait(timeout=10) == 0
    finally:
        server.kill()


async def read_until(reader, pattern):
    """Returns all that's read, up to and including the first line that has the pattern."""
    text = ""
    while True:
        line = (await reader.readline()).decode()
        assert line, f"the server hung up after:\n{text}"
        text += line
        if re.search(pattern, line):
            return text


async def connect():
    return await asyncio.open_connection("127.0.0.1", PORT)


async def arrive(name, room, line_end="\n"):
    """Connects a guest, who joins a room."""
    reader, writer = await connect()
    writer.write(f"{name}{line_end}join {room}{line_end}".encode())
    await read_until(reader, f"^{name} joins")
    return reader, writer


def empty_squares(screen):
    """Names the empty squares of the last floor that's drawn, from the top left."""
    rows = re.findall(r"^\d \|(.{21})\|", screen, re.M)[-7:]
    return [f"{'abcdefg'[x]}{y + 1}" for y in range(7) for x in range(7) if rows[y][3 * x + 1] == "."]


def some_drop(screen):
    """Drops the bag's first letter on the first empty square."""
    letter = re.findall(r"^Bag: ([A-Z])", screen, re.M)[-1]
    return f"drop {letter} {empty_squares(screen)[0]} down\n"
