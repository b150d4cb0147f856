"""Starts the built server and talks to it, for the scripts in this folder."""
import contextlib
import os
import socket
import subprocess
import time

COMMAND = [os.environ["PROGRAM"], "--listen", "127.0.0.1:0"]


def token(name):
    return name.ljust(16, "-")[:16]


def environment(hosts):
    pairs = ",".join(f"{host}:{token(host).replace(' ', '-')}" for host in hosts)
    return {**os.environ, "HOST_TOKENS": pairs, "OPERATOR_TOKENS": f"ann:{token('ann')}"}


class Server:
    def __init__(self, process):
        self.process = process
        self.socket = socket.socket(socket.AF_INET, socket.SOCK_DGRAM)
        self.socket.settimeout(60)
        self.socket.connect(("127.0.0.1", int(process.stdout.readline().split(":")[-1])))
        self.now = int(self.send("ann", "now").split()[-1])

    def send(self, caller, request):
        self.socket.send(f"{token(caller)} {request}".encode())
        return self.socket.recv(65536).decode()

    def report(self, host, age, counts, cutoff=0, receipt="counted"):
        lines = "".join(f"{count} {path}\n" for path, count in counts.items())
        head = f"report {self.now - age} {sum(counts.values()) + cutoff} {cutoff}"
        reply = self.send(host, f"{head}\n{lines}end\n")
        assert reply == f"ok {receipt} {self.now - age}\n", reply

    def ask(self, question):
        started = time.monotonic()
        lines = self.send("ann", f"{question} until={self.now}").splitlines()
        print(f"{question[:60]}: {time.monotonic() - started:.3f} s")
        return lines

    def peak_megabytes(self):
        with open(f"/proc/{self.process.pid}/status") as status:
            return int(status.read().split("VmHWM:")[1].split()[0]) / 1024

    def cpu_ticks(self):
        with open(f"/proc/{self.process.pid}/stat") as stat:
            return sum(map(int, stat.read().split()[13:15]))


@contextlib.contextmanager
def running(hosts, *options, **variables):
    with subprocess.Popen(
        [*COMMAND, *options], env=environment(hosts) | variables, stdout=subprocess.PIPE, text=True
    ) as process:
        try:
            yield Server(process)
            process.terminate()
            assert process.wait(10) == 0
        finally:
            process.kill()


def fleet(size):
    return [f"web-{i:06}" for i in range(size)]
