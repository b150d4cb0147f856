#!/usr/bin/env python3
"""Runs the built server with bad settings, and at its largest sizes."""
import random
import re
import subprocess

from server import COMMAND, environment, fleet, running


def bad_settings_are_refused():
    for hosts, reason in [
        (fleet(3001), "wouldn't all fit"),
        (["web 1"], "has a space"),
        (["w" * 256], "255 bytes"),
        (["ann"], "share a token"),
        ([], "HOST_TOKENS"),
    ]:
        ended = subprocess.run(
            COMMAND, env=environment(hosts), capture_output=True, text=True, timeout=10
        )
        assert ended.returncode == 2 and reason in ended.stderr, ended


def the_largest_fleet_is_named_in_full():
    hosts = fleet(3000)
    with running(hosts, "--history", "1440") as server:
        for i, host in enumerate(hosts):
            server.report(host, 0, {f"/{i % 15}".ljust(1024, "x"): 10**10})
        lines = server.ask("top minutes=1400 limit=15")
        assert lines[1] == f"requests {3000 * 10**10}"
        assert lines[2].split()[1:] == [f"{host}:1399" for host in hosts]
        assert len(lines) == 20
        assert server.ask("section /1 minutes=1400")[3] == f"section {12 * 10**12} {12 * 10**12} /1"


def fifteen_rows_fit_beside_the_longest_conflicts():
    """The names take all of their 48,000 bytes, and the first three are as long as any can be."""
    hosts = [letter * 255 for letter in "abc"] + fleet(2950) + ["z" * 11]
    assert sum(len(host) + 6 for host in hosts) == 48_000
    with running(hosts, "--history", "1440", "--host-paths", "1") as server:
        for i, host in enumerate(hosts):
            for age in [0, 1, 701]:
                server.report(host, age, {f"/{i % 15}".ljust(1024, "x"): 10**10})
            server.report(host, 0, {}, receipt="conflict")
        for question, added in [
            ("top minutes=1400", []),
            ("risers minutes=700", []),
            ("top minutes=1400 hosts=*", ["hosts 2954"]),
            ("risers minutes=700 hosts=* paired=yes", ["hosts 2954", "pairs 2954 2067800"]),
            (f"where {'/0'.ljust(1024, 'x')} minutes=1400 hosts=*", ["hosts 2954"]),
        ]:
            lines = server.ask(f"{question} limit=15")
            assert lines[2].split()[1:] == [f"{host}:1398" for host in hosts]
            assert lines[3].split() == ["conflicts", str(len(hosts)), *hosts[:3]]
            assert lines[4 : 4 + len(added)] == added and len(lines) == 21 + len(added)

            # It would still fit with the longest ranks, and if every number took 20 bytes.
            widest = [re.sub(r"^\S+ (certain|unsure)", "14-15 unsure", line) for line in lines]
            assert len(re.sub(r" \d+(?=\s)", " " * 21, "\n".join(widest) + "\n")) <= 65507


def the_largest_datagram_is_counted():
    with running(["web"]) as server:
        request = f"report {server.now} 9000 0\n" + "".join(f"1 {i}\n" for i in range(9000)) + "end"
        assert server.send("web", request.ljust(65507 - 17)).startswith("ok counted")
        assert server.send("web", request).startswith("ok duplicate")
        lines = server.ask("top minutes=1 limit=1000")
        assert len(lines) == 1005 and lines[-2] == "others 0 1"


def memory_stops_growing():
    """Every path but one is new, and as long as it may be."""
    hosts = fleet(200)
    draw = random.Random(1)
    with running(hosts) as server:
        for i, host in enumerate(hosts):
            if i == 40:
                once_full = server.peak_megabytes()
            for age in range(10):
                paths = [f"/{host}/{age}/{n}".ljust(1024, "x") for n in range(60)]
                counts = {path: draw.randint(5, 50) for path in paths}
                server.report(host, age, {"/steady": 30, **counts}, cutoff=5)
        at_end = server.peak_megabytes()
        print(f"{once_full:.0f} MB once full, and {at_end:.0f} MB after five times the paths")
        assert at_end < once_full + 5
        assert server.ask("top minutes=10")[3] == "1 certain 60000 60000 /steady"


def long_lists_leave_no_memory_behind():
    """A minute that keeps 10 paths mustn't hold on to the room that it needed for 9,000."""
    counts = {str(i): 1 for i in range(9000)}
    with running(["web"], "--paths", "10") as server:
        for age in range(100):
            if age == 10:
                early = server.peak_megabytes()
            server.report("web", age, counts)
        at_end = server.peak_megabytes()
        print(f"{early:.0f} MB after 10 minutes of long lists, and {at_end:.0f} MB after 100")
        assert at_end < early + 5


def a_large_minute_keeps_up():
    """It may take one pass over its paths for each report, but not a sort of them all."""
    hosts = fleet(400)
    draw = random.Random(1)
    for shape, count in {
        "tied": lambda i, n: 5,
        "rising": lambda i, n: 5 + 1000 * i + n,
        "falling": lambda i, n: 10**6 - 1000 * i - n,
        "long-tailed": lambda i, n: 5 + 200_000 // (n + 1),
        "random": lambda i, n: draw.randint(5, 5000),
    }.items():
        with running(hosts) as usual, running(hosts, "--paths", "100000") as large:
            for i, host in enumerate(hosts):
                if i == 100:
                    once_full = large.cpu_ticks(), usual.cpu_ticks()
                counts = {f"/{i}/{n}".ljust(40, "x"): count(i, n) for n in range(1000)}
                usual.report(host, 0, counts, cutoff=5)
                large.report(host, 0, counts, cutoff=5)
            ratio = (large.cpu_ticks() - once_full[0]) / (usual.cpu_ticks() - once_full[1])
            print(f"{shape} counts take {ratio:.1f} times the work at 100 times the paths")
            assert ratio < 9, (shape, ratio)


def a_question_about_named_paths_is_cheap():
    with running(["web"], "--history", "500") as server:
        for age in range(400):
            server.report("web", age, {f"/{age}/{n}".ljust(40, "x"): 5 for n in range(1000)})
        memory, ticks = server.peak_megabytes(), server.cpu_ticks()
        for _ in range(5):
            assert server.ask("count /a minutes=400")[3] == "count 0 0 /a"
            assert server.ask("compare /a /b minutes=400")[5] == "order overlap"
        assert server.peak_megabytes() < memory + 5
        assert server.cpu_ticks() - ticks < ticks / 2


def a_section_reads_full_minutes_in_place():
    """Each minute has as many paths as it may keep, all different, and none is merged."""
    hosts = fleet(100)
    with running(hosts, "--paths", "100000") as server:
        for age in range(5):
            for i, host in enumerate(hosts):
                counts = {f"/{i}/{age}/{n}".ljust(40, "x"): 5 for n in range(1000)}
                server.report(host, age, counts, cutoff=2)
        memory, ticks = server.peak_megabytes(), server.cpu_ticks()
        for _ in range(5):
            assert server.ask("section / minutes=5")[3] == "section 2500000 2501000 /"
            assert server.ask("section /7/ minutes=5")[3] == "section 25000 26000 /7/"
        assert server.peak_megabytes() < memory + 5
        assert server.cpu_ticks() - ticks < ticks / 2


def own_lists_take_only_the_memory_that_they_need():
    """A list of 10 paths mustn't hold on to the room for 3,000."""
    hosts = fleet(100)
    counts = {str(i): 1 for i in range(3000)}
    with running(hosts, "--paths", "10", "--host-paths", "10") as server:
        for age in range(10):
            if age == 1:
                early = server.peak_megabytes()
            for host in hosts:
                server.report(host, age, counts)
        at_end = server.peak_megabytes()
        print(f"{early:.0f} MB with 100 short lists, and {at_end:.0f} MB with 1,000")
        assert at_end < early + 5


def the_longest_own_lists_are_exact():
    """Every host lists different paths, one more than is kept, and the merged minutes keep one."""
    hosts = fleet(40)
    with running(hosts, "--paths", "1", "--host-paths", "1000") as server:
        for age in range(10):
            for i, host in enumerate(hosts):
                server.report(host, age, {f"/{i}/{n}".ljust(40, "x"): n + 1 for n in range(1001)})
        busiest = "/0/1000".ljust(40, "x")
        lines = server.ask("top hosts=* minutes=10 limit=1000")
        assert lines[4] == f"1+ unsure 10010 10400 {busiest}" and lines[-2] == "others 0 10150"
        lines = server.ask("risers paired=yes minutes=5 limit=1")
        assert lines[3] == "pairs 200 200" and lines[-2] == "others -200 200"

        memory = server.peak_megabytes()
        assert server.ask(f"where {busiest} minutes=10")[3] == f"1 certain 10010 10010 {hosts[0]}"
        lines = server.ask(f"count {busiest} hosts=* minutes=10")
        assert lines[4] == f"count 10010 10400 {busiest}"
        assert server.ask("section /0/ hosts=* minutes=10")[4] == "section 5015000 5015400 /0/"
        assert server.peak_megabytes() < memory + 5


def the_longest_list_of_hosts_is_read():
    hosts = fleet(3000)
    with running(hosts, "--host-paths", "1") as server:
        assert server.ask(f"top hosts={','.join(hosts)}")[3] == "hosts 3000"
        assert server.ask(f"top hosts={','.join([hosts[-1]] * 5950)}")[3] == "hosts 1"
        assert server.ask(f"top hosts={','.join(['*'] * 32_700)}")[3] == "hosts 3000"


if __name__ == "__main__":
    bad_settings_are_refused()
    the_largest_fleet_is_named_in_full()
    fifteen_rows_fit_beside_the_longest_conflicts()
    the_largest_datagram_is_counted()
    memory_stops_growing()
    long_lists_leave_no_memory_behind()
    a_large_minute_keeps_up()
    a_question_about_named_paths_is_cheap()
    a_section_reads_full_minutes_in_place()
    own_lists_take_only_the_memory_that_they_need()
    the_longest_own_lists_are_exact()
    the_longest_list_of_hosts_is_read()
