#!/usr/bin/env python3
"""Checks that each command in README.md prints what's shown there, however the example plans end."""
import os
import pathlib
import re
import subprocess
import textwrap

PROJECT = pathlib.Path(__file__).resolve().parent.parent
README = (PROJECT / "README.md").read_text("utf-8")
EXAMPLES = re.findall(r"^    \$ (.*)\n((?:    .*\n|\n)*)", README, re.MULTILINE)
assert len(EXAMPLES) == README.count("$ ") > 0


def check_examples(last_line, line_break):
    for plan in (PROJECT / "examples").iterdir():
        text = plan.read_text("utf-8").removesuffix("\n") + last_line + line_break
        pathlib.Path("examples", plan.name).write_bytes(text.encode())
    for command, shown in EXAMPLES:
        expected = re.escape(textwrap.dedent(shown).strip() + "\n").replace(re.escape("..."), ".*")
        if (last_line, line_break) != ("", "\n"):
            if command.startswith("cat "):
                continue  # This only shows a plan, with the ending that it really has.
            # A line that's added after another ending may have another number.
            expected = re.sub(r"line\\ \d+", "line [0-9]+", expected)
        run = subprocess.run(command, shell=True, capture_output=True, text=True, timeout=60)
        context = f"after {last_line + line_break!r}: {command}\n{run.stdout}{run.stderr}"
        assert re.fullmatch(expected, run.stdout, re.DOTALL), context
        assert run.returncode == (1 if "can't work" in shown else 0), context


os.mkdir("out")
os.mkdir("examples")
os.symlink(os.environ["PROGRAM"], "out/queen-windows")
for last_line in ["", "\n# end of batch", "\n  "]:
    for line_break in ["\n", "", "\r\n", "\r", "\u2028"]:
        check_examples(last_line, line_break)
