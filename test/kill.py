#!/usr/bin/env python3
# Kills the built program, $PROGRAM, at random moments while it's fed, and checks what it kept.
import os
import random
import subprocess
import time

PROGRAM = os.environ["PROGRAM"]
FEED = [PROGRAM, "feed", "stock", "--compact-after", "0"]
GENERATIONS = (1, 2)
ROUNDS = 40
PER_ROUND = 5000

rng = random.Random(1)


def view(command):
    output = subprocess.run([PROGRAM, command, "stock"], check=True, stdout=subprocess.PIPE).stdout
    return [line.split() for line in output.decode().splitlines()]


def change(report):
    generation, sequence = report
    return generation * 1_000_000 + sequence


def slot(report):
    """Slot A only has changes, so that each one shows in its count. B has stocktakes too."""
    return "B" if report[1] % 10 == 0 else "A"


def is_stocktake(report):
    return report[1] % 10_000 == 5000


def write_input(reports):
    with open("input", "w") as file:
        for report in reports:
            sign = "=" if is_stocktake(report) else ""
            file.write(f"m {report[0]} {report[1]} {slot(report)} {sign}{change(report)}\n")


def audit_of(kept, absent):
    lines = []
    for name in sorted(set(map(slot, kept))):
        count, counted_at, stocktake = 0, (0, 0), "uncounted"
        for report in sorted(report for report in kept if slot(report) == name):
            if is_stocktake(report):
                stocktake = f"counted {report[0]} {report[1]} off {change(report) - count}"
                count, counted_at = 0, report
            count += change(report)
        missing = sum(report > counted_at for report in absent)
        lines.append(f"m {name} {count} {stocktake} missing {missing}".split())
    return lines


def kept_reports():
    """Returns the reports that the gaps say have arrived, after checking the other views."""
    kept, absent = set(), []
    for _, generation, _, watermark, _, missing in view("gaps"):
        numbers = set(range(1, int(watermark) + 1))
        for gap in missing.split(",") if missing != "none" else []:
            ends = gap.split("-")
            run = range(int(ends[0]), int(ends[-1]) + 1)
            numbers.difference_update(run)
            absent.extend((int(generation), number) for number in run)
        kept.update((int(generation), number) for number in numbers)

    audit = audit_of(kept, absent)
    assert view("counts") == [line[:3] for line in audit], "the counts and the gaps disagree"
    assert view("audit") == audit, "the audit and the gaps disagree"
    return kept


everything = [(g, n) for g in GENERATIONS for n in range(1, ROUNDS * PER_ROUND // 2 + 1)]
rng.shuffle(everything)
subprocess.run(FEED, check=True, stdin=subprocess.DEVNULL)

kept = set()
for turn in range(ROUNDS):
    # Each round repeats some earlier reports, along with its own.
    end = (turn + 1) * PER_ROUND
    write_input(everything[end - PER_ROUND : end] + rng.sample(everything[:end], PER_ROUND))

    # Its input stays open, so the feed is still running when it's killed. The delay is counted from
    # its first answer in most rounds, and from its start in the others, to interrupt recovery too.
    with open("answers", "wb") as answers:
        feeder = subprocess.Popen(FEED, stdin=subprocess.PIPE, stdout=answers)
    sender = subprocess.Popen(["cat", "input"], stdout=feeder.stdin)
    while turn % 4 != 0 and os.path.getsize("answers") == 0 and feeder.poll() is None:
        time.sleep(0.001)
    time.sleep(rng.uniform(0, 0.008))
    feeder.kill()
    assert feeder.wait() == -9, "the feed ended by itself"
    feeder.stdin.close()
    sender.wait()

    with open("answers") as answers:
        for line in answers.read().split("\n")[:-1]:
            _, generation, sequence, verdict = line.split()
            report = (int(generation), int(sequence))
            assert verdict == ("duplicate" if report in kept else "applied"), line
            kept.add(report)

    now = kept_reports()
    assert kept <= now, "an acknowledged report was lost"
    kept = now

print(f"the kills left {len(kept)} of {len(everything)} reports")
write_input(everything)
subprocess.run(FEED + ["input"], check=True, stdout=subprocess.DEVNULL)
assert kept_reports() == set(everything)
