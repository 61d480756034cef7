#!/usr/bin/env python3
"""Edits a very long poem, and a very long line, in the built program, and checks what it saves."""
import fcntl
import os
import pty
import select
import struct
import subprocess
import termios
import time


def edit(name, text, opening=b"partial", once_folded=None):
    with open(name, "w", newline="", encoding="utf-8") as file:
        file.write(text)

    keyboard, terminal = pty.openpty()
    fcntl.ioctl(terminal, termios.TIOCSWINSZ, struct.pack("4H", 24, 80, 0, 0))
    environment = {**os.environ, "XDG_DATA_HOME": os.getcwd()}
    program = subprocess.Popen(
        [os.environ["PROGRAM"], name], stdin=terminal, stdout=terminal, env=environment
    )
    os.close(terminal)

    def press(keys, expected):
        started, output = time.monotonic(), b""
        os.write(keyboard, keys)
        while expected not in output:
            assert select.select([keyboard], [], [], 30)[0], f"it didn't show {expected}"
            output += os.read(keyboard, 65536)
        print(f"{name}: {expected.decode()} after {time.monotonic() - started:.3f} s")

    try:
        press(b"", opening)
        if once_folded:
            press(b"\x16", once_folded)
        press(b"l", b"unsaved")
        press(b"aa \x13", b"Saved")
        os.write(keyboard, b"\x11")
        assert program.wait(30) == 0
    finally:
        program.kill()

    with open(name, newline="", encoding="utf-8") as file:
        assert file.read() == "laa " + text


# Ten times the length of Ibn Malik's Alfiyya, with no two lines alike.
letters = "btjHdrzsSDTZfq"
edit("poem.txt", "".join(
    "qaala mu{}am{}a{}un {}uwa bnu maaliki\r\n".format(*(letters[n // 14**i % 14] for i in range(4)))
    for n in range(20_000)
))

# The same length in kamil, whose verses are checked. Two second halves in five leave the rhyme.
verses = "".join(
    "hal {}aa{}a{}a sh-shu{}araa'u min mutaradda"
    .format(*(letters[n // 14**i % 14] for i in range(4)))
    + ("mii\n" if n % 10 < 6 else "buu\n")
    for n in range(20_000)
)
edit("verses.txt", verses, opening=b"4,000 problems")
edit("folded.txt", verses, opening=b"4,000 problems", once_folded=b"Zaababa")  # from line 12
edit("unseen.txt", verses.replace("sh", "s\u200fh"), opening=b"4,000 problems")
edit("slip.txt", "qifaa\u200f nabki\t" * 2_000 + "(" + "3" * 10_000 + ")", opening=b"spelling?")
edit("line.txt", "qifaa nabki min dhikraa Habiibin wa-manzili " * 500)

# A rescued copy a day for 27 years.
os.makedirs("scansion", exist_ok=True)
for day in range(10_000):
    open(f"scansion/unsaved-{day * 86400}-1.txt", "w").close()
edit("short.txt", "", opening=b"10000 rescued copies")
