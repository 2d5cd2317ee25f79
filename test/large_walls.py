#!/usr/bin/env python3
"""Plans walls of real size and beyond, and checks the printed report against the rules."""
import os
import random
import subprocess
from dataclasses import dataclass


@dataclass
class Job:
    length: int
    heights: list
    lots: list  # Each is (length, height, count).
    joint: tuple = (8, 12)
    stagger: int = 100
    kerf: int = 4
    openings: tuple = ()  # Each is (from, to, first, last, bearing).


def run(job, effort):
    lines = [
        f"length {job.length}",
        "courses " + " ".join(map(str, job.heights)),
        "joint %d %d" % job.joint,
        f"stagger {job.stagger}",
        f"kerf {job.kerf}",
    ] + ["stone %d %d %d" % lot for lot in job.lots]
    lines += ["opening %d %d %d %d %d" % opening for opening in job.openings]
    command = [os.environ["PROGRAM"], "--effort", str(effort)]
    return subprocess.run(command, input="\n".join(lines), capture_output=True, text=True)


def table_rows(section):
    return [line.split() for line in section.splitlines()[2:]]


def check_even(job, joints, neighbors):
    """No joints with a smaller spread put the course's last stone in its place."""
    widths = [right - left for left, right in joints]
    if len(set(widths)) < 2:
        return
    spread = max(widths) - min(widths)
    lengths = [left - start for (left, _), (_, start) in zip(joints, [(0, 0)] + joints)]
    too_near = {x for a, b in neighbors for x in range(a - job.stagger + 1, b + job.stagger)}
    for thinnest in range(job.joint[0], job.joint[1] - spread + 2):
        starts = {0}
        for length in lengths:
            starts = {
                end + width
                for end in (start + length for start in starts)
                for width in range(thinnest, thinnest + spread)
                if too_near.isdisjoint(range(end, end + width + 1))
            }
        assert joints[-1][1] not in starts


def check_report(job, report):
    """Returns the number of cuts."""
    verdict, *courses, cutting_list, leftovers = report.split("\n\n")
    assert len(courses) == len(job.heights)
    used, cuts, all_joints = set(), [], [[]]
    unused = [count for _, _, count in job.lots]
    for number, (height, course) in enumerate(zip(job.heights, courses), 1):
        assert course.startswith(f"Course {number}, height {height}\n")
        edges, widths = [], []
        for label, start, end, length, width, *mark in table_rows(course):
            lot, unit = map(int, label.split("-"))
            original, stone_height, count = job.lots[lot - 1]
            assert label not in used and 1 <= unit <= count and stone_height == height
            used.add(label)
            unused[lot - 1] -= 1
            widths.append(width)
            assert int(length) == int(end) - int(start) > 0
            assert mark == ([] if int(length) == original else ["cut"])
            if mark:
                offcut = original - int(length) - job.kerf
                assert offcut >= 0
                cuts.append([label, *map(str, [height, original, length, offcut, number])])
            edges += [int(start), int(end)]

        assert edges[0] == 0 and edges[-1] == job.length
        joints = list(zip(edges[1:-1:2], edges[2:-1:2]))
        assert widths == [str(right - left) for left, right in joints] + ["-"]
        for left, right in joints:
            assert job.joint[0] <= right - left <= job.joint[1]
            assert all(max(0, left - b, a - right) >= job.stagger for a, b in all_joints[-1])
        all_joints.append(joints)

    for below, joints, above in zip(all_joints, all_joints[1:], all_joints[2:] + [[]]):
        check_even(job, joints, below + above)

    assert table_rows(cutting_list) == cuts
    assert table_rows(leftovers) == [
        [str(lot), str(height), str(length), str(count)]
        for lot, ((length, height, _), count) in enumerate(zip(job.lots, unused), 1)
        if count > 0
    ]
    assert f": {len(cuts):,} cut" in verdict
    return len(cuts)


def expect_plan(job, effort, verdict, cuts):
    result = run(job, effort)
    assert result.returncode == 0 and result.stdout.startswith(verdict), result
    assert check_report(job, result.stdout) == cuts


def salvaged_wall(length, heights, spare):
    rng, lots = random.Random(1), []
    for height in heights:
        needed = length * (1 + spare)
        while needed > 0:
            lots.append((250 + int(rng.random() * 450), height, 1))
            needed -= lots[-1][0] + 10
    return Job(length, heights, lots)


def expect_open_plan(job, effort):
    """The job gets a plan that leaves its openings clear, under whole lintels."""
    result = run(job, effort)
    assert result.returncode == 0, result
    courses = [table_rows(course) for course in result.stdout.split("\n\n")[1:-2]]
    for start, end, first, last, bearing in job.openings:
        for rows in courses[first - 1 : last]:
            at = rows.index(["opening", str(start), str(end), str(end - start), "-"])
            assert int(rows[at - 1][2]) == start and int(rows[at + 1][1]) == end
        assert any(
            row[-1] == "lintel" and int(row[1]) <= start - bearing and end + bearing <= int(row[2])
            for row in courses[last]
        )


def lintels_needed(job, length, on_hand):
    """The job is short of lintels, and a search would never end at this effort."""
    result = run(job, 10**9)
    assert result.returncode == 1, result
    needed = int(result.stdout.split()[6])
    assert result.stdout == (
        f"Impossible: the wall takes at least {needed} lintels of height 200, "
        f"each at least {length} long, and there are only {on_hand}.\n"
        "Each stone gives one piece: offcuts aren't reused.\n"
    ), result
    return needed


def main():
    expect_plan(salvaged_wall(6000, [200, 150, 200, 100] * 3, 0.01), 10, "Proven minimum", 0)
    expect_plan(salvaged_wall(100_000, [200, 150, 250, 100] * 10, 0.1), 10, "Proven minimum", 0)
    expect_plan(Job(3000, [215] * 2000, [(440, 215, 10**9)]), 10, "Proven minimum", 2000)

    # With one width of joint, stones of even lengths can only start at every other position.
    even_lengths = [(length, 200, 2) for length in range(250, 700, 2)]
    expect_plan(Job(6000, [200] * 12, even_lengths, joint=(10, 10)), 10, "Proven minimum", 0)

    # Loose joints leave a lot to even out, along a course and from one course to the next.
    blocks = [(length, 200, 10**9) for length in (440, 327, 365, 290)]
    expect_plan(Job(50_000, [200] * 4, blocks, joint=(5, 15), stagger=5), 10, "Proven minimum", 0)
    expect_plan(Job(3000, [200] * 2000, blocks, joint=(5, 15), stagger=75), 10, "Proven minimum", 0)

    # Both the stagger and the few half blocks limit this wall, and no bound sees the two together.
    expect_plan(Job(4490, [215] * 20, [(440, 215, 400), (215, 215, 8)]), 1, "Best found", 12)

    # A house front, and then a terrace and a tower with a hundred windows each.
    front = ((900, 2100, 4, 9, 150), (3500, 4400, 1, 10, 150), (5900, 7100, 4, 9, 150))
    stones = [(440, 200, 110), (327, 200, 130), (1550, 200, 2), (1200, 200, 1)]
    expect_open_plan(Job(8000, [200] * 12, stones, openings=front), 1)
    stones = blocks + [(1300, 200, 100)]
    terrace = tuple((x + 800, x + 1700, 2, 3, 150) for x in range(0, 250_000, 2500))
    expect_open_plan(Job(250_000, [200] * 5, stones, openings=terrace), 1)
    tower = tuple((800, 1700, c + 2, c + 4, 150) for c in range(0, 600, 6))
    expect_open_plan(Job(2500, [200] * 600, stones, openings=tower), 1)

    # Each of these 2,000 windows has its own width, and the narrowest has no stone.
    windows = tuple((5000 * i + 800, 5001 * i + 1700, 2, 3, 150) for i in range(2000))
    stones = blocks + [(1200 + i, 200, 1) for i in range(1, 2000)]
    assert lintels_needed(Job(10**7, [200] * 5, stones, openings=windows), 1200, 1999) == 2000

    # Each pair of these 2,000 windows needs one lintel together, and the shortest has no stone.
    twins = tuple(
        (10_000 * i + x, 10_000 * i + x + width, 2, 3, 150)
        for i in range(1000)
        for x, width in ((800, 900), (1900, 900 + i))
    )
    stones = blocks + [(2300 + i, 200, 1) for i in range(1, 1000)]
    assert lintels_needed(Job(10**7, [200] * 5, stones, openings=twins), 2300, 999) == 1000

    # A long stone carries a pair of these windows, and a short one carries one.
    pairs = tuple((x, x + 900, c + 2, c + 4, 150) for c in range(0, 600, 6) for x in (800, 2200))
    stones = blocks + [(2600, 200, 99)]
    assert lintels_needed(Job(4000, [200] * 600, stones, openings=pairs), 1200, 99) == 101

    # With 50 long stones they take 150 lintels, but there are too many ways to share to try them all.
    stones = blocks + [(2600, 200, 50)]
    assert 100 <= lintels_needed(Job(4000, [200] * 600, stones, openings=pairs), 1200, 50) <= 150
    expect_open_plan(Job(4000, [200] * 600, stones + [(1200, 200, 100)], openings=pairs), 1)

    # These have the largest numbers that a job can hold.
    most = 10**9
    huge = Job(most, [most] * 3, [(most, most, most)] * 20, (most, most), most, most)
    expect_plan(huge, most, "Proven minimum", 0)
    result = run(Job(most, [215] * 2, [(440, 215, most)]), 1)
    assert result.returncode == 4 and result.stdout.startswith("Gave up"), result


if __name__ == "__main__":
    main()
