#!/usr/bin/env python3
"""Runs the built program, $PROGRAM, at more than a school's size.

Thirty students file into one results file at once. It already has 50,000 results, for 2,000
stories. One of them also pastes a page of text into the box, and asks for hints. Then a teacher
marks a story that has 50,000 filings of its own, and 300 rulings. Last, 300 spikes with stray
spacing, as they were saved before copies, have to catch their copies.
"""
import csv
import fcntl
import json
import os
import pty
import select
import struct
import subprocess
import termios
import time
from concurrent.futures import ThreadPoolExecutor

PROGRAM = os.environ["PROGRAM"]
STORIES, EARLIER, STUDENTS, RULINGS = 2_000, 50_000, 30, 300

# How many students filed each of the headlines that are marked.
FILED_BY = 5

# The steps that accept the second word of the chosen headline.
ACCEPT = ("a\r\x1b[B\r\r", "would"), ("\r", "Saved")


class User:
    def __init__(self, command="play"):
        self.keyboard, terminal = pty.openpty()
        fcntl.ioctl(terminal, termios.TIOCSWINSZ, struct.pack("4H", 24, 80, 0, 0))
        self.process = subprocess.Popen(
            [PROGRAM, command, "--stories", "stories.txt"], stdin=terminal, stdout=terminal
        )
        os.close(terminal)

    def press(self, keys, expected):
        """Types the keys, and waits for the program to draw the word that's expected."""
        unsent, drawn = keys.encode(), b""
        deadline = time.monotonic() + 120
        while unsent or expected.encode() not in drawn:
            assert time.monotonic() < deadline, (expected, drawn[-2000:])
            writers = [self.keyboard] if unsent else []
            readable, writable, _ = select.select([self.keyboard], writers, [], 1)
            if readable:
                drawn += os.read(self.keyboard, 65536)
            if writable:
                unsent = unsent[os.write(self.keyboard, unsent[:512]) :]

    def leave(self):
        self.process.terminate()
        try:
            while os.read(self.keyboard, 65536):
                pass
        except OSError:
            pass  # On Linux, this is how a read says that the program has closed the terminal.
        self.process.wait()


def add_results(records):
    with open("results.jsonl", "a") as file:
        file.writelines(json.dumps(record) + "\n" for record in records)


def filing_before_marking(student, story, headline, remarks=()):
    return {
        "student": student,
        "story": story,
        "headline": headline,
        "passed": not remarks,
        "remarks": remarks,
        "hints": 0,
        "at": "2026-09-01T09:00:00Z",
    }


def report(*options):
    command = [PROGRAM, "report", *options, "results.jsonl"]
    return subprocess.run(command, capture_output=True, check=True).stdout


def passes():
    """Returns how many students have passed the first story."""
    return int(report().split()[2])


def mark(*steps):
    """Opens the first story to mark, and then takes each step of keys and an expected word."""
    teacher = User("mark")
    try:
        for keys, expected in (("", "Choose"), ("\r", "Missing")) + steps:
            teacher.press(keys, expected)
    finally:
        teacher.leave()


def write_stories_and_earlier_results():
    with open("stories.txt", "w") as file:
        for number in range(STORIES):
            file.write(f"story: Cat {number}\nwidth: 9\nlines: 1\ntext: A cat left a flagpole.\n")
            file.write("fact: Who = cat\nfact: What = rescued, saved\nanswer: Cat saved\n")

    add_results(
        filing_before_marking(f"Earlier {n // STORIES}", f"Cat {n % STORIES}", "Cat saved")
        for n in range(EARLIER)
    )


def file_as_a_class():
    students = [User() for _ in range(STUDENTS)]
    try:
        with ThreadPoolExecutor(STUDENTS) as pool:
            list(pool.map(lambda student: student.press("", "name"), students))
            names = [f"Student {number}\r\r" for number in range(STUDENTS)]
            list(pool.map(lambda student, name: student.press(name, "flagpole"), students, names))
            list(pool.map(lambda student: student.press("Cat rescued\t\r\r", "Passed"), students))

        page = "cat rescued in investigation 'children' (cat\u200b) " * 2_000
        students[0].press(f"\r\r\x1b[200~{page}\x1b[201~\t", "offer")
    finally:
        for student in students:
            student.leave()


def check_the_class_is_in(sheet):
    rows = list(csv.DictReader(sheet.decode("utf-8-sig").splitlines()))
    assert len(rows) == EARLIER + STUDENTS, len(rows)
    today = [row for row in rows if row["Student"].startswith("Student")]
    assert len(today) == STUDENTS
    for row in today:
        assert (row["Result"], row["Tries"], row["Hints"]) == ("passed", "1", "1"), row
        assert row["Headline"] == "Cat saved", row


def check_results_cant_go_in(sheet):
    with open("marks.csv", "wb") as file:
        file.write(sheet)
    slip = subprocess.run([PROGRAM, "play", "--results", "marks.csv"], capture_output=True)
    assert slip.returncode == 1 and b"can't go in marks.csv" in slip.stderr, slip
    with open("marks.csv", "rb") as file:
        assert file.read() == sheet


def add_filings_to_mark():
    """Each headline has a word of its own, from x0 up, and is sent back for all who filed it."""
    headlines = EARLIER // FILED_BY
    add_results(
        filing_before_marking(f"Late {n}", "Cat 0", f"Cat x{n % headlines}", ["Missing: What."])
        for n in range(EARLIER)
    )


def accept_words(passed):
    """Leaves x1 to x300 accepted, and returns the line of the first ruling, which accepted x0."""
    mark(*ACCEPT)
    assert passes() == passed + FILED_BY

    # The other rulings are copies of that one, each for another word.
    with open("results.jsonl") as file:
        ruling = file.readlines()[-1]
    add_results(json.loads(ruling.replace('"x0"', f'"x{n}"')) for n in range(1, RULINGS))

    # One more word is accepted, and the first is taken back.
    mark(*ACCEPT, ("t\r", "Taken"))
    assert passes() == passed + FILED_BY * RULINGS
    return ruling


def spike_what_they_passed(passed, ruling):
    """Each spike takes its story and its time from `ruling`."""
    for number in range(1, RULINGS + 1):
        spike = {"headline": f" Cat\u00a0 \u2009x\u200b{number}\n", "reason": "No."}
        add_results([{**json.loads(ruling), "decision": {"spike": spike}}])
    mark()
    assert passes() == passed


def main():
    write_stories_and_earlier_results()
    file_as_a_class()
    sheet = report("--csv")
    check_the_class_is_in(sheet)
    check_results_cant_go_in(sheet)

    add_filings_to_mark()
    passed = passes()
    ruling = accept_words(passed)
    spike_what_they_passed(passed, ruling)


main()
