#!/usr/bin/env python3
"""Checks that whatever other runs do meanwhile, a run on a named pipe gets the whole session."""
import os
import random
import signal
import subprocess
import tempfile
import time
from concurrent.futures import ProcessPoolExecutor
from pathlib import Path

from helpers import write

PATIENCE = 30  # seconds, which only a run that's stuck should need
TOP = os.getcwd()
NAMES = ["live", "./live", "link", "alias"]
started = []


def start(landing="L-1", logbook="logbook.csv", factors="factors.csv", scale="live"):
    arguments = f"{landing} --logbook {logbook} --factors {factors} --scale {scale} --tolerance 10"
    command = [os.environ["PROGRAM"], *arguments.split()]
    started.append(subprocess.Popen(command, stdout=subprocess.PIPE, stderr=subprocess.PIPE))
    return started[-1]


def outcome(run):
    return *run.communicate(timeout=PATIENCE), run.returncode


def expect_turned_away(run):
    report, message, code = outcome(run)
    assert (report, code) == (b"", 2) and b"already being read" in message, (run.args, message)


def sole_reader(runs):
    """Expects all but one of the runs to be turned away, and returns the one that has the pipe."""
    deadline = time.monotonic() + PATIENCE
    while len(waiting := [run for run in runs if run.poll() is None]) > 1:
        assert time.monotonic() < deadline, f"{len(waiting)} runs are reading one pipe"
        time.sleep(0.005)

    [reader] = waiting
    for run in runs:
        if run is not reader:
            expect_turned_away(run)
    return reader


def intrude(rng):
    """Tries runs for any landing, which are given the pipe under any name and as any input."""
    runs = []
    for _ in range(rng.randint(0, 3)):
        given = {"scale": "session"}
        given[rng.choice(["scale", "scale", "logbook", "factors"])] = rng.choice(NAMES)
        runs.append(start(rng.choice(["L-1", "L-2"]), **given))
    for run in runs:
        expect_turned_away(run)


def draw_session(rng):
    weighings = [
        f"{rng.choice(['ST', 'US'])} {rng.choice(['COD', 'BFT'])} whole {rng.randint(1, 99999)} g\n"
        for _ in range(rng.choice([0, 1, 5, 5000]))
    ]
    return "".join(["OPEN L-1\n", *weighings, "CLOSE\n"]).encode()


def check_drawn_runs(seed):
    rng = random.Random(seed)
    session = draw_session(rng)
    Path("session").write_bytes(session)

    # Any number of runs can read a plain file at once.
    alone, *others = map(outcome, [start(scale="session") for _ in range(3)])
    assert alone[2] in (0, 1) and others == [alone, alone], f"seed {seed}"

    # A run that has ended blocks nobody, however it ended.
    if ending := rng.choice([None, signal.SIGKILL, signal.SIGTERM]):
        earlier = sole_reader([start(), start()])
        earlier.send_signal(ending)
        earlier.wait()

    # Others come before the scale has opened the pipe, at any byte of the session, and after CLOSE.
    reader = sole_reader([start() for _ in range(rng.randint(2, 4))])
    intrude(rng)
    cuts = sorted(rng.choices(range(len(session)), k=3))
    with open("live", "wb") as scale:
        for begin, end in zip([0, *cuts], [*cuts, len(session)]):
            scale.write(session[begin:end])
            scale.flush()
            intrude(rng)
    assert outcome(reader) == alone, f"seed {seed}"


def check_slow_scale():
    """The scale and two runs all start at once, and the scale pauses before each line."""
    runs = [start(), start()]
    signal.alarm(2 * PATIENCE)  # Opening the pipe would wait forever if neither run did.
    with open("live", "w") as scale:
        signal.alarm(0)
        for line in ["OPEN L-1", "ST BFT whole 300000 g", "ST COD whole 100000 g"]:
            time.sleep(1)
            print(line, file=scale, flush=True)
        reader = sole_reader(runs)
        print("CLOSE", file=scale)

    report, message, code = outcome(reader)
    assert code == 1, (code, report, message)
    assert b"BFT              1       0.000    300.000  -300.000      30.000  FLAGGED" in report
    assert b"1 of 2 species flagged" in report


def in_own_folder(check, *arguments):
    os.chdir(tempfile.mkdtemp(dir=TOP))
    write("logbook.csv", ["landing,species,live_kg", "L-1,COD,100", "L-2,COD,100"])
    write("factors.csv", ["species,form,factor"])
    os.mkfifo("live")
    os.symlink("live", "link")
    os.link("live", "alias")
    try:
        check(*arguments)
    finally:
        for run in started:
            run.kill()


# These run side by side, since one pipe's run mustn't keep another's out.
if __name__ == "__main__":
    with ProcessPoolExecutor(8) as pool:
        checks = [pool.submit(in_own_folder, check_slow_scale)]
        checks += [pool.submit(in_own_folder, check_drawn_runs, seed) for seed in range(40)]
        for check in checks:
            check.result()
