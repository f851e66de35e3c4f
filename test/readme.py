#!/usr/bin/env python3
"""Runs the commands that README.md shows."""
import os
import pathlib
import re
import subprocess

PROJECT = pathlib.Path(__file__).resolve().parent.parent
COMMANDS = re.findall(r"^    \$ (.*)", (PROJECT / "README.md").read_text("utf-8"), re.MULTILINE)

os.mkdir("out")
os.mkdir("examples")
os.symlink(os.environ["PROGRAM"], "out/queen-windows")

spring = (PROJECT / "examples/spring.plan").read_bytes()
pathlib.Path("examples/spring.plan").write_bytes(spring + b"# end of batch")
run = subprocess.run(COMMANDS[1], shell=True, capture_output=True, text=True, timeout=60)
assert run.returncode == 1 and "out by 2 days" in run.stdout, run
