#!/usr/bin/env python3
"""Runs the built program, $PROGRAM, at more than a school's size.

Thirty students file into one results file at once. It already has 50,000 results, for 2,000
stories. One of them also pastes a page of text into the box, and asks for hints. Then a teacher
marks a story that has 50,000 filings of its own, and 300 rulings. Last, 300 spikes with stray
spacing, as an old program saved them, have to catch their copies.
"""
import csv
import fcntl
import json
import os
import pty
import select
import struct
import subprocess
import termios
import time
from concurrent.futures import ThreadPoolExecutor

PROGRAM = os.environ["PROGRAM"]
STORIES, EARLIER, STUDENTS, RULINGS = 2_000, 50_000, 30, 300


class User:
    def __init__(self, command="play"):
        self.keyboard, terminal = pty.openpty()
        fcntl.ioctl(terminal, termios.TIOCSWINSZ, struct.pack("4H", 24, 80, 0, 0))
        self.process = subprocess.Popen(
            [PROGRAM, command, "--stories", "stories.txt"], stdin=terminal, stdout=terminal
        )
        os.close(terminal)

    def press(self, keys, expected):
        """Types the keys, and waits for the program to draw the word that's expected."""
        unsent, drawn = keys.encode(), b""
        deadline = time.monotonic() + 120
        while unsent or expected.encode() not in drawn:
            assert time.monotonic() < deadline, (expected, drawn[-2000:])
            writers = [self.keyboard] if unsent else []
            readable, writable, _ = select.select([self.keyboard], writers, [], 1)
            if readable:
                drawn += os.read(self.keyboard, 65536)
            if writable:
                unsent = unsent[os.write(self.keyboard, unsent[:512]) :]

    def leave(self):
        self.process.terminate()
        try:
            while os.read(self.keyboard, 65536):
                pass
        except OSError:
            pass  # On Linux, this is how a read says that the program has closed the terminal.
        self.process.wait()


with open("stories.txt", "w") as file:
    for number in range(STORIES):
        file.write(f"story: Cat {number}\nwidth: 9\nlines: 1\ntext: A cat left a flagpole.\n")
        file.write("fact: Who = cat\nfact: What = rescued, saved\nanswer: Cat saved\n")

with open("results.jsonl", "w") as file:
    for number in range(EARLIER):
        attempt = {
            "student": f"Earlier {number // STORIES}",
            "story": f"Cat {number % STORIES}",
            "headline": "Cat saved",
            "passed": True,
            "remarks": [],
            "hints": 0,
            "at": "2026-09-01T09:00:00Z",
        }
        file.write(json.dumps(attempt) + "\n")

students = [User() for _ in range(STUDENTS)]
try:
    with ThreadPoolExecutor(STUDENTS) as pool:
        list(pool.map(lambda student: student.press("", "name"), students))
        list(pool.map(lambda n: students[n].press(f"Student {n}\r\r", "flagpole"), range(STUDENTS)))
        list(pool.map(lambda student: student.press("Cat rescued\t\r\r", "Passed"), students))

    page = "cat rescued in investigation 'children' (cat\u200b) " * 2_000
    students[0].press(f"\r\r\x1b[200~{page}\x1b[201~\t", "offer")
finally:
    for student in students:
        student.leave()

report = subprocess.run([PROGRAM, "report", "--csv", "results.jsonl"], capture_output=True, check=True)
rows = list(csv.DictReader(report.stdout.decode("utf-8-sig").splitlines()))
assert len(rows) == EARLIER + STUDENTS, len(rows)
today = [row for row in rows if row["Student"].startswith("Student")]
assert len(today) == STUDENTS
for row in today:
    assert (row["Result"], row["Tries"], row["Hints"]) == ("passed", "1", "1"), row
    assert row["Headline"] == "Cat saved", row

with open("marks.csv", "wb") as file:
    file.write(report.stdout)
slip = subprocess.run([PROGRAM, "play", "--results", "marks.csv"], capture_output=True)
assert slip.returncode == 1 and b"can't go in marks.csv" in slip.stderr, slip
with open("marks.csv", "rb") as file:
    assert file.read() == report.stdout

with open("results.jsonl", "a") as file:
    for number in range(EARLIER):
        attempt.update(student=f"Late {number}", story="Cat 0", headline=f"Cat x{number % 10_000}")
        attempt.update(passed=False, remarks=["Missing: What."])
        file.write(json.dumps(attempt) + "\n")


def mark(*steps):
    teacher = User("mark")
    try:
        for keys, expected in (("", "Choose"), ("\r", "Missing")) + steps:
            teacher.press(keys, expected)
    finally:
        teacher.leave()


def passes():
    page = subprocess.run([PROGRAM, "report", "results.jsonl"], capture_output=True, check=True)
    return int(page.stdout.split()[2])


ACCEPT = ("a\r\x1b[B\r\r", "would"), ("\r", "Saved")
passed = passes()
mark(*ACCEPT)
assert passes() == passed + 5

# The other rulings are copies of that one, each for another word.
with open("results.jsonl", "r+") as file:
    ruling = file.readlines()[-1]
    file.writelines(ruling.replace('"x0"', f'"x{number}"') for number in range(1, RULINGS))
mark(*ACCEPT, ("t\r", "Taken"))
assert passes() == passed + 5 * RULINGS

# The first word was taken back, and one more was accepted.
with open("results.jsonl", "a") as file:
    for number in range(1, RULINGS + 1):
        spike = {"headline": f" Cat\u00a0 \u2009x\u200b{number}\n", "reason": "No."}
        file.write(json.dumps({**json.loads(ruling), "decision": {"spike": spike}}) + "\n")
mark()
assert passes() == passed
