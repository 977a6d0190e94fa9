"""How the scripts here deliver mail to the built program, $PROGRAM, and run it."""
import json
import os
import resource
import subprocess
from pathlib import Path


class Office:
    """An office's folder. Each command that's run in it can have a limit on its time."""

    def __init__(self, folder="office", seconds=None, cpu_seconds=None):
        self.folder = Path(folder)
        self.command = [os.environ["PROGRAM"], "--office", folder]
        self.seconds = seconds
        self.cpu_seconds = cpu_seconds
        (self.folder / "inbox").mkdir(parents=True)

    def deliver_letters(self, name, letters):
        lines = [json.dumps(letter) + "\n" for letter in letters]
        (self.folder / "inbox" / f"{name}.jsonl").write_text("".join(lines))

    def deliver(self, name, bodies):
        """Delivers each body from a sender of its own, whose address starts with the name."""
        letters = [{"from": f"{name}{at}@example.org", "body": body} for at, body in enumerate(bodies)]
        self.deliver_letters(name, letters)

    def run(self, *arguments, input=None):
        """Runs a command that has to succeed, and returns what it prints."""
        return subprocess.check_output(
            self.command + list(arguments),
            input=input,
            text=True,
            timeout=self.seconds,
            preexec_fn=self._limit_cpu,
        )

    def work_once(self, *options):
        self.run("work", "--once", "--reader", "ann", *options)

    def start_worker(self, *options):
        """Starts a worker, which the caller has to stop."""
        return subprocess.Popen(self.command + ["work", "--reader", "ann", *options])

    def campaigns(self):
        """Returns each campaign's number, senders and letters, and its letters at each stage."""
        rows = self.run("report").splitlines()[1:-1]
        return [[int(cell) for cell in row.split()[:8]] for row in rows]

    def _limit_cpu(self):
        if self.cpu_seconds:
            resource.setrlimit(resource.RLIMIT_CPU, (self.cpu_seconds, self.cpu_seconds))
