#!/usr/bin/env python3
"""Runs the built program, $PROGRAM, on the empty database at $DATABASE_URL, for what a simulation
can't show: real locks, a real kill, a long input and Postgres's own limits."""
import hashlib
import json
import os
import signal
import subprocess
import time
from subprocess import PIPE

PROGRAM = os.environ["PROGRAM"]
PSQL = ["psql", "-XAtq", "-v", "ON_ERROR_STOP=1", os.environ["DATABASE_URL"]]
children = []


def start(*command):
    children.append(subprocess.Popen(command, stdin=PIPE, stdout=PIPE, encoding="utf-8", bufsize=1))
    return children[-1]


def run(*command, lines=()):
    done = subprocess.run(command, input="".join(lines), stdout=PIPE, encoding="utf-8", check=True)
    return done.stdout


def report(id, form, **fields):
    """Returns a line in the layout that `recover` prints."""
    whole = dict(fields, id=id, form=form)
    return json.dumps(whole, sort_keys=True, separators=(",", ":"), ensure_ascii=False) + "\n"


def check_recovered(lines):
    ids = [json.loads(line, parse_int=str)["id"] for line in lines]
    assert run(PROGRAM, "recover", *ids) == "".join(lines)


def load_and_check(lines):
    run(PROGRAM, "load", "--common", "1", lines=lines)
    check_recovered(lines)


def other_tables_load_during_a_blocked_change():
    load_and_check([report("s1", "stock", n=1), report("f1", "fridge", n=1)])
    analyst = start(*PSQL)
    analyst.stdin.write("begin; select count(*) from report_stock;\n")
    assert analyst.stdout.readline() == "1\n"

    loader = start(PROGRAM, "load", "--batch-every", "20ms", "--gather-for", "20ms")
    loader.stdin.write(report("s2", "stock", n=1.5))
    while run(*PSQL, "-c", "select 1 from pg_locks where not granted") == "":
        time.sleep(0.05)
    loader.stdin.write(report("s3", "stock", n=3) + report("f2", "fridge", n=2))
    loader.stdin.close()
    assert json.loads(loader.stdout.readline())["id"] == "f2"

    analyst.communicate("commit;\n")
    assert [json.loads(answer)["id"] for answer in loader.stdout] == ["s2", "s3"]
    assert loader.wait() == 0


def a_killed_load_can_be_run_again(count=20_000):
    def supplies(n):
        quantity = [n, n + 0.5, f"{n} बट्टा"][n * 3 // count]
        items = [{"name": "ORS", "qty": quantity, "lots": [n, lot]} for lot in range(3)]
        changing = {f"question_{n // 1000}": True, f"stray_{n}": n}
        return report(f"r{n}", "supplies", clinic={"ward": n % 9}, items=items, **changing)

    lines = [supplies(n) for n in range(count)]
    with open("reports", "w", encoding="utf-8") as file:
        file.writelines(lines)
    loader = start(PROGRAM, "load", "reports")
    acknowledged = [json.loads(loader.stdout.readline())["line"] for _ in range(count // 4)]
    loader.kill()
    check_recovered([lines[line - 1] for line in acknowledged[-100:]])

    assert run(PROGRAM, "load", "reports").count('"stored"') == count
    assert run(*PSQL, "-c", "select count(*) from report_supplies_items_lots") == f"{count * 6}\n"
    check_recovered(lines[::100])


def the_largest_rows_and_values_fit():
    def noise(n):
        return hashlib.sha256(str(n).encode()).hexdigest()

    # Postgres keeps a text of up to 23 bytes in its row.
    wide = [
        report(f"wide{size}", "wide", **{f"f{n}": noise(n)[:size] for n in range(2000)})
        for size in (23, 24, 64)
    ]
    long_name = "".join(noise(n) for n in range(100))
    load_and_check(wide + [
        report(long_name[:2000], long_name[:2000], **{long_name: [{long_name: 1}]}),
        report("long", "long", items=list(range(100_000)), photo=long_name * 2000),
        '{"form":"deep","id":"deep","n":' + "[" * 99 + "1" + "]" * 99 + "}\n",
        '{"a":' + "9" * 16_383 + ',"b":0.' + "1" * 16_384 + ',"form":"big","id":"big"}\n',
    ])


def a_report_can_take_more_than_one_statement():
    """The database library won't send a statement whose values are over 256 MB. An id is sent with
    each row, and a name with each stray below it. slow/limits.py tries nulls."""
    load_and_check([report("i" * 2000, "ids", items=list(range(140_000)))])

    strays = [report("strays", "strays", **{"n" * 3000: {f"f{n}": 1 for n in range(90_000)}})]
    run(PROGRAM, "load", lines=strays)
    check_recovered(strays)
    counted = run(*PSQL, "-c", "select count(*) from loader_strays where report_id = 'strays'")
    assert counted == "90000\n"


def a_batch_is_split_if_it_has_too_many_tables():
    load_and_check([
        report(f"lots{half}", "lots", **{f"drug{half}_{n}": [1] for n in range(501)})
        for half in range(2)
    ])


def give_up(*_):
    raise TimeoutError("the script is stuck")


signal.signal(signal.SIGALRM, give_up)
signal.alarm(300)
try:
    other_tables_load_during_a_blocked_change()
    a_killed_load_can_be_run_again()
    the_largest_rows_and_values_fit()
    a_report_can_take_more_than_one_statement()
    a_batch_is_split_if_it_has_too_many_tables()
finally:
    for child in children:
        child.kill()
