#!/usr/bin/env python3
"""Checks that whatever other runs do meanwhile, a run on a named pipe gets the whole session."""
import os
import random
import signal
import subprocess
import time
from concurrent.futures import ProcessPoolExecutor

PATIENCE = 30  # seconds, which only a run that's stuck should need
TOP = os.getcwd()
NAMES = ["live", "./live", "link", "alias"]
started = []


def start(landing="L-1", logbook="logbook.csv", factors="factors.csv", scale="live"):
    arguments = f"{landing} --logbook {logbook} --factors {factors} --scale {scale} --tolerance 10"
    command = [os.environ["PROGRAM"], *arguments.split()]
    started.append(subprocess.Popen(command, stdout=subprocess.PIPE, stderr=subprocess.PIPE))
    return started[-1]


def outcome(run):
    return *run.communicate(timeout=PATIENCE), run.returncode


def expect_turned_away(run):
    report, message, code = outcome(run)
    assert (report, code) == (b"", 2) and b"already being read" in message, (run.args, message)


def start_reader(count):
    """Starts several runs at once, and returns the one that has the pipe."""
    runs = [start() for _ in range(count)]
    deadline = time.monotonic() + PATIENCE
    while len(waiting := [run for run in runs if run.poll() is None]) > 1:
        assert time.monotonic() < deadline, f"{len(waiting)} runs are reading one pipe"
        time.sleep(0.005)

    [reader] = waiting
    for run in runs:
        if run is not reader:
            expect_turned_away(run)
    return reader


def intrude(rng):
    """Tries runs for any landing, which are given the pipe under any name and as any input."""
    runs = []
    for _ in range(rng.randint(0, 3)):
        given = {"scale": "session"}
        given[rng.choice(["scale", "scale", "logbook", "factors"])] = rng.choice(NAMES)
        runs.append(start(rng.choice(["L-1", "L-2"]), **given))
    for run in runs:
        expect_turned_away(run)


def draw_session(rng):
    weighings = [
        f"{rng.choice(['ST', 'US'])} {rng.choice(['COD', 'BFT'])} whole {rng.randint(1, 99999)} g\n"
        for _ in range(rng.choice([0, 1, 5, 5000]))
    ]
    return "".join(["OPEN L-1\n", *weighings, "CLOSE\n"]).encode()


def write(name, contents):
    with open(name, "wb") as file:
        file.write(contents)


def check(seed):
    rng = random.Random(seed)
    session = draw_session(rng)
    write("session", session)

    # Any number of runs can read a plain file at once.
    alone, *others = map(outcome, [start(scale="session") for _ in range(3)])
    assert alone[2] in (0, 1) and others == [alone, alone], f"seed {seed}"

    # A run that has ended blocks nobody, however it ended.
    if ending := rng.choice([None, signal.SIGKILL, signal.SIGTERM]):
        earlier = start_reader(2)
        earlier.send_signal(ending)
        earlier.wait()

    # Others come before the scale has opened the pipe, at any byte of the session, and after CLOSE.
    reader = start_reader(rng.randint(2, 4))
    intrude(rng)
    cuts = sorted(rng.choices(range(len(session)), k=3))
    with open("live", "wb") as scale:
        for begin, end in zip([0, *cuts], [*cuts, len(session)]):
            scale.write(session[begin:end])
            scale.flush()
            intrude(rng)
    assert outcome(reader) == alone, f"seed {seed}"


def check_in_own_folder(seed):
    os.mkdir(f"{TOP}/{seed}")
    os.chdir(f"{TOP}/{seed}")
    write("logbook.csv", b"landing,species,live_kg\nL-1,COD,100\nL-2,COD,100\n")
    write("factors.csv", b"species,form,factor\n")
    os.mkfifo("live")
    os.symlink("live", "link")
    os.link("live", "alias")
    try:
        check(seed)
    finally:
        for run in started:
            run.kill()


# These run side by side, since one pipe's run mustn't keep another's out.
if __name__ == "__main__":
    with ProcessPoolExecutor(8) as pool:
        list(pool.map(check_in_own_folder, range(40)))
