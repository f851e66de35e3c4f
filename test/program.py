"""Runs the built program for reference.py and away.py, which each have a solver of their own."""
import os
import re
import subprocess


class Run:
    """One run of the program, on a plan that lists the steps and then has these other lines."""

    def __init__(self, steps, jobs, lines, only_jobs=False):
        text = "\n".join([f"{'job' if step in jobs else 'step'} {step}" for step in steps] + lines)
        options = ["--jobs"] if only_jobs else []
        ended = subprocess.run([os.environ["PROGRAM"], *options], input=text, capture_output=True, text=True, timeout=60)
        self.exit_code, self.stdout, self.stderr = ended.returncode, ended.stdout, ended.stderr
        self.context = f"{options}\n{text}\n{ended.stdout}{ended.stderr}"  # what to show if it's wrong

    def heading(self):
        return self.stdout.partition("\n")[0]

    def window_rows(self):
        """The (step, earliest, latest) rows of a table."""
        return self._rows()[1:]

    def conflict_rows(self):
        """The (line, words) rows of a loop or a clash, without the sentences around them."""
        return self._rows()[2:-2]

    def _rows(self):
        return [tuple(re.split("  +", row)) for row in self.stdout.splitlines()]
