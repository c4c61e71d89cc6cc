#!/usr/bin/env python3
"""Plants each mistake in mistakes.txt in a copy of the project, and sees that its check fails.

Run it from the project's top. With WORDs, it plants only the mistakes whose titles have one.
"""
import shlex
import shutil
import subprocess
import sys
import tempfile
from pathlib import Path
from typing import NamedTuple

# How stet ends when a test fails or a claim isn't proved. Any other ending isn't a catch.
CAUGHT = {"test": "test: FAILED", "prove": ("prove: NOT READY", "prove: INCONCLUSIVE")}


class Mistake(NamedTuple):
    title: str
    file: str
    right: str
    wrong: str
    check: str


def read_mistakes():
    blocks = Path(__file__).with_name("mistakes.txt").read_text().strip().split("\n\n")
    for block in blocks:
        if not block.startswith("#"):
            title, *fields = block.split("\n")
            yield Mistake(title, *(field.partition(":")[2].strip() for field in fields))


def stet(copy, command):
    """Returns whether the command passed, and its verdict."""
    run = subprocess.run(
        ["stet", *shlex.split(command)],
        cwd=copy / "site/src",
        stdout=subprocess.PIPE,
        stderr=subprocess.STDOUT,
        text=True,
    )
    return run.returncode == 0, run.stdout.strip().split("\n")[-1]


def plant(copy, mistake):
    """Returns what went wrong, or None if the mistake was caught."""
    path = copy / "site/src" / mistake.file
    source = path.read_text()
    if source.count(mistake.right) != 1:
        return f"its code is in {mistake.file} {source.count(mistake.right)} times"

    path.write_text(source.replace(mistake.right, mistake.wrong))
    try:
        if not stet(copy, f"check {mistake.file}")[0]:
            return "it doesn't compile"
        _, verdict = stet(copy, mistake.check)
        return None if verdict.startswith(CAUGHT[mistake.check.split()[0]]) else verdict
    finally:
        path.write_text(source)


def main(words):
    mistakes = [it for it in read_mistakes() if not words or any(w in it.title for w in words)]
    with tempfile.TemporaryDirectory() as folder:
        copy = Path(folder) / "project"
        shutil.copytree(".", copy, ignore=shutil.ignore_patterns(".git", "tmp", "dist"))
        for check in dict.fromkeys(it.check for it in mistakes):
            if not stet(copy, check)[0]:
                sys.exit(f"`stet {check}` fails with nothing planted.")

        missed = 0
        for mistake in mistakes:
            problem = plant(copy, mistake)
            missed += problem is not None
            outcome = f"MISSED ({problem})" if problem else "caught"
            print(f"{outcome}: {mistake.title}", flush=True)

    print(f"{len(mistakes) - missed} of {len(mistakes)} mistakes were caught.")
    sys.exit(1 if missed or not mistakes else 0)


main(sys.argv[1:])
