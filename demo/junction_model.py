#!/usr/bin/env python3
"""A stand-in for an old console junction model, to try the driver on. Don't time real signals by it.

Its commands are CYCLE, GREEN, RUN and QUIT. Like many programs of its age, it only works on a terminal.
"""
import sys

MIN_CYCLE, MAX_CYCLE = 30, 150
LOST_TIME = 22
MAX_GREEN = 45
SATURATION_FLOW = 1800  # vehicles an hour

# The name of each arm, its phase and its vehicles an hour.
ARMS = [("EAST", 1, 380), ("WEST", 1, 330), ("RIGHT", 2, 110), ("NORTH", 3, 210)]

# The phase in which each crossing is green, and its people an hour.
CROSSINGS = [(3, 120), (4, 400)]


def run(cycle, greens):
    if sum(greens.values()) + LOST_TIME != cycle:
        return print(" *** ERROR 12: STAGES DO NOT FILL THE CYCLE")

    lines, total_delay = [], 0
    for name, phase, flow in ARMS:
        share = greens[phase] / cycle
        saturation = flow / (share * SATURATION_FLOW)
        if saturation >= 0.95:
            return print(f" *** ERROR 31: {name} ARM IS OVER CAPACITY")

        # Webster's formula
        uniform = cycle * (1 - share) ** 2 / (2 * (1 - share * saturation))
        overflow = saturation**2 / (2 * flow / 3600 * (1 - saturation))
        delay = 0.9 * (uniform + overflow)
        total_delay += delay * flow
        lines.append(f" {name:<6}{flow:6}{saturation:7.2f}{delay * flow / 3600:8.2f}")

    total_wait = sum(people * (cycle - greens[phase]) ** 2 / (2 * cycle) for phase, people in CROSSINGS)
    print(f" CYCLE TIME {cycle:3}")
    for phase, green in greens.items():
        print(f" PHASE {phase} GREEN {green:3}")
    print(" ARM     FLOW    SAT   QUEUE", *lines, sep="\n")
    print(f" MEAN VEHICLE DELAY   ={total_delay / sum(arm[2] for arm in ARMS):7.2f} S")
    print(f" MEAN PEDESTRIAN WAIT ={total_wait / sum(people for _, people in CROSSINGS):7.2f} S")


def ask_number(question, low, high):
    while True:
        answer = input(question).strip()
        if answer.isdigit() and low <= int(answer) <= high:
            return int(answer)
        print(f" *** ERROR 4: VALUE MUST BE {low} TO {high}")


def main():
    if not sys.stdin.isatty():
        sys.exit(" JUNCTION NEEDS A TERMINAL")

    print("\033[1m JUNCTION QUEUE MODEL, RELEASE 4.2\033[0m")
    while input(" SITE CODE? ").strip() != "HIGHST":
        print(" *** ERROR 2: NO SUCH SITE")

    cycle, greens = 100, {1: 38, 2: 12, 3: 20, 4: 8}
    while (command := input(" COMMAND? ").strip()) != "QUIT":
        if command == "GREEN":
            phase = ask_number(" WHICH PHASE? ", 1, len(greens))
            greens[phase] = ask_number(" SECONDS? ", 1, MAX_GREEN)
        elif command == "CYCLE":
            cycle = ask_number(" SECONDS? ", MIN_CYCLE, MAX_CYCLE)
        elif command == "RUN":
            run(cycle, greens)
        else:
            print(" *** ERROR 1: UNKNOWN COMMAND")


if __name__ == "__main__":
    main()
