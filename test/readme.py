#!/usr/bin/env python3
# Runs README.md's programs as a user would, in the project that its commands start. A comment at
# the end of a Console.print gives the line that it has to print.
import pathlib
import re
import subprocess
import sys
import tempfile

package = pathlib.Path.cwd()
readme = (package / "README.md").read_text()
[commands] = re.findall(r"^```sh\n(.*?)^```", readme, re.M | re.S)
blocks = re.findall(r"^```stet\n(.*?)^```", readme, re.M | re.S)
programs = [block for block in blocks if "fn main()" in block]


def stet(folder, *args):
    done = subprocess.run(["stet", *args], cwd=folder, capture_output=True, text=True)
    if done.returncode != 0:
        sys.exit(f"stet {' '.join(args)} failed:\n{done.stdout}{done.stderr}")
    return done.stdout


printed = []
with tempfile.TemporaryDirectory() as folder:
    pathlib.Path(folder, "spanning").symlink_to(package)
    subprocess.run(["sh", "-ec", commands], cwd=folder, check=True, stdout=subprocess.DEVNULL)
    project = pathlib.Path(folder, "planner")
    for program in programs:
        (project / "src/main.stet").write_text(program)
        lines = stet(project, "run").splitlines()
        promised = re.findall(r"Console\.print\(.*?(?:  // (.*))?$", program, re.M)
        if len(lines) != len(promised) or any(p and p != line for p, line in zip(promised, lines)):
            sys.exit(f"{program}\nprinted {lines}, and not {promised}")
        printed += lines

for what, answer in [
    ("raises a refused route by its ends", "[(2, 3, 3), (0, 1, 4), (1, 2, 9)]"),
    ("corrects a link after adding items", "[(1, 2, 0), (0, 2, 1), (0, 3, 1)] [3, 1, 2]"),
]:
    if answer not in printed:
        sys.exit(f"README.md has no program that {what}, and prints {answer}")
