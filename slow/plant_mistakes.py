#!/usr/bin/env python3
"""Plants each mistake from mistakes.txt in a copy of the project, and fails if one goes unnoticed.

Given a word, it plants only those that have it in their title.
"""
import re
import shutil
import subprocess
import sys
import tempfile
from pathlib import Path

SLOW = Path(__file__).resolve().parent

# A mistake that doesn't compile shows nothing, so only a failed test or a refused claim counts.
NOTICED = re.compile(r":\d+: (failed|false|this claim is false|not proved)")


def run(command, project):
    return subprocess.run(command.split(), cwd=project, capture_output=True, text=True)


def is_caught(project, file, command, right, wrong):
    path = project / "site/src" / file
    source = path.read_text()
    if source.count(right) != 1:
        sys.exit(f"`{right}` has to be in {file} just once.")
    if run(command, project).returncode != 0:
        sys.exit(f"`{command}` fails even without a mistake.")

    path.write_text(source.replace(right, wrong))
    result = run(command, project)
    path.write_text(source)
    return result.returncode != 0 and NOTICED.search(result.stdout + result.stderr) is not None


def main(word=""):
    missed = 0
    with tempfile.TemporaryDirectory() as folder:
        project = Path(folder) / "project"
        shutil.copytree(SLOW.parent, project, ignore=shutil.ignore_patterns(".git", "tmp"))
        for mistake in (SLOW / "mistakes.txt").read_text().split("\n\n")[1:]:
            title, file, command, right, wrong = mistake.splitlines()
            if word in title:
                caught = is_caught(project, file, command, right[2:], wrong[2:])
                print("caught" if caught else "MISSED", title, flush=True)
                missed += not caught

    sys.exit(f"{missed} went unnoticed." if missed else 0)


main(*sys.argv[1:])
