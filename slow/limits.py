#!/usr/bin/env python3
"""Runs the built program, $PROGRAM, on the empty database at $DATABASE_URL, for the limits that
take too long to reach in test/."""
import json
import os
import subprocess


def run(*arguments, lines=()):
    command = [os.environ["PROGRAM"], *arguments]
    return subprocess.check_output(command, input="".join(lines), encoding="utf-8", timeout=600)


def report(id, form, **fields):
    """Returns a line in the layout that `recover` prints."""
    return json.dumps(dict(fields, id=id, form=form), sort_keys=True, separators=(",", ":")) + "\n"


def a_long_list_fits_in_a_wide_table():
    """Its nulls alone are more than one statement can carry."""
    sparse = report("sparse", "sparse", items=[{f"f{n % 300}": 1} for n in range(250_000)])
    run("load", "--common", "1", lines=[sparse])
    assert run("recover", "sparse") == sparse


a_long_list_fits_in_a_wide_table()
