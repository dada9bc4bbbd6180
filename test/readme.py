#!/usr/bin/env python3
"""Checks that README.md's first example runs as it's shown."""
import os
import subprocess
import textwrap
from pathlib import Path

from harness import check

PROJECT = Path(__file__).resolve().parent.parent


def is_shown(text):
    return textwrap.indent(text, "    ") in (PROJECT / "README.md").read_text(encoding="utf-8")


@check
def the_study_is_shown_whole():
    assert is_shown((PROJECT / "demo/high_street.json").read_text())


@check
def the_command_prints_the_results_that_are_shown():
    arguments = "--study demo/high_street.json --budget 20 demo/junction_model.py"
    assert is_shown(f"tmp/main {arguments}\n")
    results = subprocess.check_output([os.environ["PROGRAM"], *arguments.split()], cwd=PROJECT, text=True, timeout=60)
    assert results and is_shown(results), results
