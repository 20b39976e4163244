#!/usr/bin/env python3
"""Runs the built program, $PROGRAM, on the empty database at $DATABASE_URL, for the limits that
take too long to reach in test/."""
import json
import os
import subprocess


def run(*arguments, lines=()):
    command = [os.environ["PROGRAM"], *arguments]
    return subprocess.check_output(command, input="".join(lines), encoding="utf-8", timeout=600)


def report(id, form, **fields):
    """Returns a line in the layout that `recover` prints."""
    return json.dumps(dict(fields, id=id, form=form), sort_keys=True, separators=(",", ":")) + "\n"


def a_long_list_fits_in_a_wide_table():
    """Its nulls alone are more than one statement can carry."""
    sparse = report("sparse", "sparse", items=[{f"f{n % 300}": 1} for n in range(250_000)])
    run("load", "--common", "1", lines=[sparse])
    assert run("recover", "sparse") == sparse


def a_form_can_have_more_tables_than_a_transaction_can_lock(count=17_000):
    """A list for each medicine makes a table for each. The count suits Postgres's defaults."""
    def reports(prefix):
        return [report(f"{prefix}{n}", "stock", lots={f"drug{n}": [1]}) for n in range(count)]

    first = reports("a")
    for start in range(0, count, 1000):
        run("load", "--common", "1", lines=first[start:start + 1000])
    assert run("recover", "a1") == first[1]

    # These make one batch.
    assert run("load", lines=reports("b")).count('"stored"') == count


a_long_list_fits_in_a_wide_table()
a_form_can_have_more_tables_than_a_transaction_can_lock()
