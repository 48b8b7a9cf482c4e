#!/usr/bin/env python3
"""Tries the built broker on the largest sheets and on one with 20,000 reports, and then kills it."""
from broker import (
    MAX_STEPS, Client, Label, long_name, offcut_sheet, relative_time, run_and_kill, sheet, triangles,
)

MAX_POINTS = 500_000

# many_reports sends both of these on the sheet called long.
EARLY_REPORTS, TIMED_REPORTS = 20_000, 500


def most_points():
    """Stacked combs with long teeth, so that the sweep holds nearly every edge at once."""
    def comb(i):
        left, bottom = 20 * i - 10**9, -30 * i
        teeth = [(10**9 if k % 2 else left + 1, bottom + k) for k in range(1, 24)]
        return [(left, bottom)] + teeth + [(left, bottom + 24)]

    combs = [comb(i) for i in range(MAX_STEPS)]
    assert sum(map(len, combs)) == MAX_POINTS
    labels = [Label(step, "ann", long_name(step)) for step in range(1, MAX_STEPS + 1)]
    Client("shop").publish("combs", combs, labels)

    combs[-1].append((0, 0))
    Client("shop").ask(sheet("over", combs, []), "ERR too-large")


def over_the_other_limits():
    Client("shop").ask(sheet("over", triangles(MAX_STEPS + 1), []), "ERR too-large")
    Client("shop").ask("SHEET over\nCONTOUR 1" + " 1,1" * 300_000, "ERR too-large")


def most_notices():
    """The sheet of most_points is cut. Ann reads nothing until the shop is done, which mustn't hold
    it up or lose her anything."""
    shop, ann = Client("shop"), Client("ann")
    ann.ask("SUBSCRIBE 0", "OK latest 0")
    for number in range(1, 201):
        shop.ask(f"REACHED combs {number} {number + 1}", "OK")
    shop.ask(f"REACHED combs 201 {MAX_STEPS + 1}", "OK")
    shop.ask("RESTART combs 202 1", "OK")
    shop.ask(f"SKIP combs 203 1 {MAX_STEPS}", "OK")
    counts = f"waiting 0 delayed 0 finished {MAX_STEPS} spoiled 0"
    shop.ask("STATUS combs", f"OK step {MAX_STEPS + 1} next-report 204 {counts}")
    shop.ask("CLOSE combs 204", "OK")

    for number in range(1, MAX_STEPS + 1):
        ann.expect(f"NOTICE {number} finished {long_name(number)}")
    ann.ask("PING", "OK")


def deepest_nesting():
    nests = [
        [(x - r, -r), (x + r, -r), (x + r, r), (x - r, r)]
        for x in range(0, 100 * (MAX_STEPS // 33), 100)
        for r in range(1, 34)
    ]
    labels = [Label(i + 1, "bob", long_name(i)) for i in range(len(nests)) if i % 33 % 2 == 0]
    shop = Client("shop")
    shop.publish("nests", nests, labels)
    shop.ask(sheet("nests", nests, labels[::-1]), "ERR sheet-exists")
    corrected = labels[:-1] + [Label(len(nests), "bob", "renamed")]
    Client("shop").ask(sheet("nests", nests, corrected), "ERR sheet-differs")
    shop.ask("RESTART nests 1 1", "OK")
    shop.ask("CLOSE nests 2", "OK")
    Client("bob").ask("SUBSCRIBE 0", f"OK latest {2 * len(labels)}")


def many_reports():
    """A report on a sheet that has had many is timed against one on a new sheet."""
    def idle_reports(name, after, count):
        return [(f"REACHED {name} {after + n} 1", "OK") for n in range(1, count + 1)]

    shop = Client("shop")
    for name in ["long", "short"]:
        shop.ask(offcut_sheet(name), "OK steps 1 parts 1")
    for report in idle_reports("long", 0, EARLY_REPORTS):
        shop.ask(*report)

    late = idle_reports("long", EARLY_REPORTS, TIMED_REPORTS)
    ratio = relative_time(shop, late, idle_reports("short", 0, TIMED_REPORTS))
    assert ratio < 2, f"a report takes {ratio:.2f} times as long after {EARLY_REPORTS} others"


def notices_after_a_kill():
    """What most_notices did is kept."""
    Client("shop").ask("STATUS combs", "ERR sheet-closed")
    ann = Client("ann")
    ann.ask(f"SUBSCRIBE {MAX_STEPS - 1}", f"OK latest {MAX_STEPS}")
    ann.expect(f"NOTICE {MAX_STEPS} finished {long_name(MAX_STEPS)}")


def reports_after_a_kill():
    """The first, the last and a middle one of many_reports are still compared."""
    shop, last = Client("shop"), EARLY_REPORTS + TIMED_REPORTS
    closing = f"CLOSE long {last + 1}"
    for number in [1, EARLY_REPORTS // 2, last]:
        shop.ask(f"REACHED long {number} 1", f"ERR next-report-is {last + 1}")
        rival = Client("shop")
        rival.ask(f"RESTART long {number} 1" + f"\n{closing}" * 1000, "ERR report-differs")
        assert rival.lines.read() == ""
    shop.ask(closing, "OK")


run_and_kill([most_points, over_the_other_limits, most_notices, deepest_nesting, many_reports])
run_and_kill([notices_after_a_kill, reports_after_a_kill])
