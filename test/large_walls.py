#!/usr/bin/env python3
"""Plans walls of real size and beyond, and checks the printed report against the rules."""
import os
import random
import subprocess
from collections import namedtuple
from dataclasses import dataclass

# Its courses are counted from 1, as in the job's text.
Opening = namedtuple("Opening", "start end first last bearing")
Piece = namedtuple("Piece", "label start end")


@dataclass
class Job:
    length: int
    heights: list
    lots: list  # Each is (length, height, count).
    joint: tuple = (8, 12)
    stagger: int = 100
    kerf: int = 4
    openings: tuple = ()

    def gaps_in(self, course):
        return sorted((o.start, o.end) for o in self.openings if o.first <= course <= o.last)

    def bearing_spans_in(self, course):
        carried = (o for o in self.openings if course == o.last + 1)
        return [(o.start - o.bearing, o.end + o.bearing) for o in carried]

    def corners_in(self, course):
        bordering = (o for o in self.openings if course in (o.first - 1, o.last + 1))
        return [jamb for o in bordering for jamb in (o.start, o.end)]


def run(job, effort):
    lines = [
        f"length {job.length}",
        "courses " + " ".join(map(str, job.heights)),
        "joint %d %d" % job.joint,
        f"stagger {job.stagger}",
        f"kerf {job.kerf}",
    ] + ["stone %d %d %d" % lot for lot in job.lots]
    lines += ["opening %d %d %d %d %d" % opening for opening in job.openings]
    command = [os.environ["PROGRAM"], "--effort", str(effort)]
    return subprocess.run(command, input="\n".join(lines), capture_output=True, text=True)


def table_rows(section):
    return [line.split() for line in section.splitlines()[2:]]


def read_course(job, number, section):
    """Returns the pieces and the joints of a course whose table adds up."""
    height = job.heights[number - 1]
    assert section.startswith(f"Course {number}, height {height}\n")
    bearing_spans = job.bearing_spans_in(number)
    pieces, joints, gaps = [], [], []
    rows = table_rows(section)
    assert rows[0][1] == "0" and rows[0][0] != "opening"
    for (label, start, end, length, width, *marks), following in zip(rows, rows[1:] + [None]):
        start, end = int(start), int(end)
        assert int(length) == end - start > 0
        if following is None:
            assert width == "-" and end == job.length and label != "opening"
        elif "opening" in (label, following[0]):
            assert width == "-" and end == int(following[1])
        else:
            joints.append((end, int(following[1])))
            assert width == str(int(following[1]) - end)

        if label == "opening":
            assert marks == []
            gaps.append((start, end))
            continue

        lot, unit = map(int, label.split("-"))
        original, stone_height, count = job.lots[lot - 1]
        assert 1 <= unit <= count and stone_height == height
        is_lintel = any(start <= low and high <= end for low, high in bearing_spans)
        assert marks == ["cut"] * (end - start != original) + ["lintel"] * is_lintel
        pieces.append(Piece(label, start, end))

    assert gaps == job.gaps_in(number)
    for low, high in bearing_spans:
        assert any(piece.start <= low and high <= piece.end for piece in pieces)
    return pieces, joints


def check_joints(job, number, joints, below):
    to_clear = below + [(corner, corner) for corner in job.corners_in(number)]
    for left, right in joints:
        assert job.joint[0] <= right - left <= job.joint[1]
        assert all(max(0, left - b, a - right) >= job.stagger for a, b in to_clear)


def check_even(job, number, pieces, joints, neighbors):
    """No joints with a smaller spread take the course's pieces from end to end."""
    widths = [right - left for left, right in joints]
    if len(set(widths)) < 2:
        return
    spread = max(widths) - min(widths)
    to_clear = neighbors + [(corner, corner) for corner in job.corners_in(number)]
    bans = [(a - job.stagger, b + job.stagger) for a, b in to_clear if job.stagger > 0]
    banned = {x for low, high in bans + job.bearing_spans_in(number) for x in range(low + 1, high)}
    far_jambs = dict(job.gaps_in(number))

    def starts_after(start, end, widths):
        """Where the next piece could start, if one lies here."""
        near_jamb = min((jamb for jamb in far_jambs if jamb > start), default=job.length)
        if end == near_jamb and end in far_jambs:
            return [far_jambs[end]]
        return [
            end + width
            for width in widths
            if end + width < near_jamb and banned.isdisjoint(range(end, end + width + 1))
        ]

    for thinnest in range(job.joint[0], job.joint[1] - spread + 2):
        closer = range(thinnest, thinnest + spread)
        starts = {0}
        for piece in pieces[:-1]:
            length = piece.end - piece.start
            starts = {at for start in starts for at in starts_after(start, start + length, closer)}
        assert pieces[-1].start not in starts


def check_lists(job, courses, cutting_list, leftovers):
    """Every stone is in the wall once or left over, and each cut is listed. Returns the cuts."""
    used, cuts = set(), []
    unused = [count for _, _, count in job.lots]
    for number, pieces in enumerate(courses, 1):
        for label, start, end in pieces:
            assert label not in used
            used.add(label)
            lot = int(label.split("-")[0])
            unused[lot - 1] -= 1
            original, height, _ = job.lots[lot - 1]
            if end - start != original:
                offcut = original - (end - start) - job.kerf
                assert offcut >= 0
                cuts.append([label, *map(str, [height, original, end - start, offcut, number])])

    assert table_rows(cutting_list) == cuts
    assert table_rows(leftovers) == [
        [str(lot), str(height), str(length), str(count)]
        for lot, ((length, height, _), count) in enumerate(zip(job.lots, unused), 1)
        if count > 0
    ]
    return len(cuts)


def check_report(job, report):
    """Returns the number of cuts."""
    verdict, *sections, cutting_list, leftovers = report.split("\n\n")
    assert len(sections) == len(job.heights)
    courses, joints = zip(*(read_course(job, n, each) for n, each in enumerate(sections, 1)))
    joints = [[], *joints, []]  # So they're counted from 1, and every course has two neighbors.
    for n, pieces in enumerate(courses, 1):
        check_joints(job, n, joints[n], joints[n - 1])
        check_even(job, n, pieces, joints[n], joints[n - 1] + joints[n + 1])

    cuts = check_lists(job, courses, cutting_list, leftovers)
    assert f": {cuts:,} cut" in verdict
    return cuts


def expect_plan(job, effort, verdict, cuts):
    result = run(job, effort)
    assert result.returncode == 0 and result.stdout.startswith(verdict), result
    assert check_report(job, result.stdout) == cuts


def expect_any_plan(job, effort):
    result = run(job, effort)
    assert result.returncode == 0, result
    check_report(job, result.stdout)


def lintels_needed(job, length, on_hand):
    """The job is short of lintels, and a search would never end at this effort."""
    result = run(job, 10**9)
    assert result.returncode == 1, result
    needed = int(result.stdout.split()[6])
    assert result.stdout == (
        f"Impossible: the wall takes at least {needed} lintels of height 200, "
        f"each at least {length} long, and there are only {on_hand}.\n"
        "Each stone gives one piece: offcuts aren't reused.\n"
    ), result
    return needed


def salvaged_wall(length, heights, spare):
    rng, lots = random.Random(1), []
    for height in heights:
        needed = length * (1 + spare)
        while needed > 0:
            lots.append((250 + int(rng.random() * 450), height, 1))
            needed -= lots[-1][0] + 10
    return Job(length, heights, lots)


BLOCKS = [(length, 200, 10**9) for length in (440, 327, 365, 290)]


def tower_of_pairs(stones):
    """A stone of 2600 carries a pair of its 200 windows, and one of 1200 carries one."""
    pairs = [Opening(x, x + 900, c + 2, c + 4, 150) for c in range(0, 600, 6) for x in (800, 2200)]
    return Job(4000, [200] * 600, BLOCKS + stones, openings=pairs)


def test_salvaged_stones_with_little_to_spare():
    expect_plan(salvaged_wall(6000, [200, 150, 200, 100] * 3, 0.01), 10, "Proven minimum", 0)


def test_long_wall_of_salvaged_stones():
    expect_plan(salvaged_wall(100_000, [200, 150, 250, 100] * 10, 0.1), 10, "Proven minimum", 0)


def test_tall_wall_with_a_cut_in_every_course():
    expect_plan(Job(3000, [215] * 2000, [(440, 215, 10**9)]), 10, "Proven minimum", 2000)


def test_fixed_joints():
    """With one width of joint, stones of even lengths can only start at every other position."""
    even_lengths = [(length, 200, 2) for length in range(250, 700, 2)]
    expect_plan(Job(6000, [200] * 12, even_lengths, joint=(10, 10)), 10, "Proven minimum", 0)


def test_loose_joints():
    """They leave a lot to even out, along a course and from one course to the next."""
    expect_plan(Job(50_000, [200] * 4, BLOCKS, joint=(5, 15), stagger=5), 10, "Proven minimum", 0)
    expect_plan(Job(3000, [200] * 2000, BLOCKS, joint=(5, 15), stagger=75), 10, "Proven minimum", 0)


def test_few_half_blocks():
    """Both the stagger and the halves limit this wall, and no bound sees the two together."""
    expect_plan(Job(4490, [215] * 20, [(440, 215, 400), (215, 215, 8)]), 1, "Best found", 12)


def test_house_front():
    openings = [
        Opening(900, 2100, 4, 9, 150),
        Opening(3500, 4400, 1, 10, 150),
        Opening(5900, 7100, 4, 9, 150),
    ]
    stones = [(440, 200, 110), (327, 200, 130), (1550, 200, 2), (1200, 200, 1)]
    expect_any_plan(Job(8000, [200] * 12, stones, openings=openings), 1)


def test_terrace_of_a_hundred_windows():
    windows = [Opening(x + 800, x + 1700, 2, 3, 150) for x in range(0, 250_000, 2500)]
    expect_any_plan(Job(250_000, [200] * 5, BLOCKS + [(1300, 200, 100)], openings=windows), 1)


def test_tower_of_a_hundred_windows():
    windows = [Opening(800, 1700, c + 2, c + 4, 150) for c in range(0, 600, 6)]
    expect_any_plan(Job(2500, [200] * 600, BLOCKS + [(1300, 200, 100)], openings=windows), 1)


def test_windows_of_many_widths():
    """Each of these 2,000 windows has its own width, and the narrowest has no stone."""
    windows = [Opening(5000 * i + 800, 5001 * i + 1700, 2, 3, 150) for i in range(2000)]
    stones = BLOCKS + [(1200 + i, 200, 1) for i in range(1, 2000)]
    assert lintels_needed(Job(10**7, [200] * 5, stones, openings=windows), 1200, 1999) == 2000


def test_twin_windows():
    """Each pair of these 2,000 windows needs one lintel together, and the shortest has no stone."""
    twins = [
        Opening(10_000 * i + x, 10_000 * i + x + width, 2, 3, 150)
        for i in range(1000)
        for x, width in ((800, 900), (1900, 900 + i))
    ]
    stones = BLOCKS + [(2300 + i, 200, 1) for i in range(1, 1000)]
    assert lintels_needed(Job(10**7, [200] * 5, stones, openings=twins), 2300, 999) == 1000


def test_one_shared_lintel_too_few():
    assert lintels_needed(tower_of_pairs([(2600, 200, 99)]), 1200, 99) == 101


def test_too_many_ways_to_share_lintels():
    """With 50 long stones the windows take 150 lintels, but the count may be too low."""
    assert 100 <= lintels_needed(tower_of_pairs([(2600, 200, 50)]), 1200, 50) <= 150


def test_just_enough_lintels_if_they_are_shared():
    expect_any_plan(tower_of_pairs([(2600, 200, 50), (1200, 200, 100)]), 1)


def test_largest_numbers():
    most = 10**9
    huge = Job(most, [most] * 3, [(most, most, most)] * 20, (most, most), most, most)
    expect_plan(huge, most, "Proven minimum", 0)


def test_longest_wall_gives_up():
    result = run(Job(10**9, [215] * 2, [(440, 215, 10**9)]), 1)
    assert result.returncode == 4 and result.stdout.startswith("Gave up"), result


def main():
    for name, test in globals().items():
        if name.startswith("test_"):
            test()


if __name__ == "__main__":
    main()
