"""A model with bad habits, for real_terminal.py. Usage: awkward_model.py HABIT PHASE_COUNT"""
import os
import signal
import subprocess
import sys
import time
import tty

habit, greens = sys.argv[1], [0] * int(sys.argv[2])


def note(file, value):
    with open(file, "a") as log:
        print(value, file=log)


def say(text):
    data = text.encode("latin-1")
    if habit != "teletype":
        os.write(1, data)
        return
    for byte in data.replace(b"\n", b"\r\0\0\n"):
        os.write(1, bytes([byte]))
        time.sleep(0.0002)


def read_line():
    line = b""
    while (key := os.read(0, 1)) not in (b"\r", b"\n"):
        if not key:
            sys.exit()
        line += key
        if habit == "teletype":
            say(key.decode())
    say("\n" if habit == "teletype" else "")
    return line.decode()


def run():
    note("runs", " ".join(map(str, [os.getpid(), *greens])))
    if greens[0] < 15:
        if habit == "crashes":
            os.kill(os.getpid(), signal.SIGKILL)
        while habit == "floods":
            say("DIVERGING " * 1000)
        while habit == "clings":
            note("hangs", os.getpid())
            time.sleep(60)
    delay = sum(1000 * (phase + 1) / green for phase, green in enumerate(greens[:-1]))
    say(f"\xb0 DELAY=\033[1m{delay:.6E}\033[0m\nWAIT {(1000 - greens[-1]) / 10}\n")


os.close(os.open("/dev/tty", os.O_RDWR))  # This fails without a controlling terminal.
signal.alarm(120)  # If the driver fails to end it, it still ends.
note("pids", os.getpid())
if habit == "teletype":
    tty.setraw(0)
if habit == "clings":
    signal.signal(signal.SIGHUP, signal.SIG_IGN)
    note("pids", subprocess.Popen(["sleep", "120"], start_new_session=True).pid)

while True:
    say("READY> ")
    words = read_line().split()
    if words[0] == "SET":
        greens[int(words[1]) - 1] = int(words[2])
    else:
        run()
