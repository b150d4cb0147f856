#!/usr/bin/env python3
"""Checks README.md's example, and what it says about paths and tokens, on the built server."""
import os
import pathlib
import re
import string
import subprocess
import textwrap
import urllib.parse

from server import fleet, running

README = (pathlib.Path(__file__).resolve().parent.parent / "README.md").read_text(encoding="utf-8")
CHARACTERS = [chr(code) for code in range(0x110000) if not 0xD800 <= code <= 0xDFFF]


def listed_as_refused():
    """Reads the table rows that begin with a code point, or with a range of them."""
    refused = set()
    for first, last in re.findall(r"^\| U\+(\w+)(?: to U\+(\w+))? \|", README, re.MULTILINE):
        refused.update(map(chr, range(int(first, 16), int(last or first, 16) + 1)))
    return refused


def sample(word):
    """Returns the one line of sample code that has this word."""
    [line] = [line for line in README.splitlines() if line.startswith("    ") and word in line]
    return line.strip()


def reply_to_path(server, path):
    return server.send("web", f"report {server.now} 1 0\n1 {path}\nend")


def the_example_runs_as_shown():
    """Only the program's path, the port and the minute differ."""
    section = README.split("## Try it")[1].split("\n## ")[0]
    section = re.sub(r"\b9000\b", os.environ["PORT"], section)
    blocks = re.findall(r"(?:^    .*\n)+", section, re.MULTILINE)
    start, client, shown = map(textwrap.dedent, blocks)
    start = start.removeprefix("stet build\n").replace("tmp/main", 'exec "$PROGRAM"')
    with subprocess.Popen(["bash", "-c", start], stdout=subprocess.PIPE, text=True) as process:
        try:
            assert process.stdout.readline().startswith("listening on ")
            printed = subprocess.check_output(["bash", "-c", client], text=True, timeout=30)
        finally:
            process.kill()
    minute = printed.split()[2]
    answer = shown.replace(shown.split()[2], minute)
    assert printed == f"ok counted {minute}\n" * 2 + answer, printed


def a_path_may_have_exactly_the_characters_that_are_not_listed():
    refused = listed_as_refused()
    allowed = [character for character in CHARACTERS if character not in refused]
    with running(["web"]) as server:
        for character in refused:
            reply = reply_to_path(server, f"/a{character}b")
            expected = "bad_list" if character in " \t\n\f\r" else "bad_path"
            assert reply.startswith(f"error {expected} "), (ascii(character), reply)
        for at in range(0, len(allowed), 256):
            path = "".join(allowed[at : at + 256])
            reply = reply_to_path(server, path)
            assert reply.startswith("ok "), (f"one of the 256 from {ascii(path[0])}", reply)
            assert server.send("ann", f"count {path}").endswith(f" {path}\nend\n")


def escaped_urls_are_taken_and_look_different():
    escape = eval(f"lambda url: {sample('urllib')}", {"string": string, "urllib": urllib})
    odd = [*listed_as_refused(), "\u00a0", "\u200b", "\u00e9", "e\u0301", "%20", ""]
    endings = {bytes([byte]) for byte in range(256)} | {text.encode() for text in odd}
    paths = {escape(b"/home" + ending) for ending in endings}
    assert len(paths) == len(endings) and "/home%E2%80%8B" in paths
    assert all(re.fullmatch("[!-~]+", path) for path in paths)
    with running(["web"]) as server:
        server.report("web", 0, dict.fromkeys(paths, 1))


def the_largest_fleet_starts_with_the_tokens_that_are_suggested():
    hosts = fleet(3000)
    command = sample("/dev/urandom")
    script = f"for name in {' '.join(hosts)}; do {command}; done"
    tokens = subprocess.check_output(["sh", "-c", script], text=True).split()
    assert len(set(tokens)) == len(hosts)
    setting = ",".join(f"{host}:{token}" for host, token in zip(hosts, tokens))
    with running(hosts, HOST_TOKENS=setting) as server:
        server.socket.send(f"{tokens[-1]} report {server.now} 5 0\n5 /a\nend".encode())
        assert server.socket.recv(65536).decode() == f"ok counted {server.now}\n"
        lines = server.ask("count /a minutes=1")
        assert lines[2].split()[1:] == [f"{host}:1" for host in hosts[:-1]]
        assert lines[3] == "count 5 5 /a"


if __name__ == "__main__":
    the_example_runs_as_shown()
    a_path_may_have_exactly_the_characters_that_are_not_listed()
    escaped_urls_are_taken_and_look_different()
    the_largest_fleet_starts_with_the_tokens_that_are_suggested()
