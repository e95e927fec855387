#!/usr/bin/env python3
"""Suspends and resumes play under a real bash, which resets the terminal's modes when a job stops."""
import itertools
import os
import pty
import select
import signal
import termios
import time

PROMPT = b"ready> "
HINT = b"Press any key to stop."
NORMAL_SCREEN = b"\x1b[?1049l"


class Shell:
    def __enter__(self):
        self.pid, self.terminal = pty.fork()
        if self.pid == 0:
            os.environ.update(PS1=PROMPT.decode(), TERM="xterm-256color", HISTFILE="")
            os.execvp("bash", ["bash", "--norc", "--noediting", "-i"])
        self.job, self.unread = None, b""
        self.read_to(PROMPT)
        return self

    def __exit__(self, failure, *_):
        if failure and self.job:
            os.kill(self.job, signal.SIGKILL)
        os.close(self.terminal)
        os.kill(self.pid, signal.SIGKILL)
        os.waitpid(self.pid, 0)

    def read_to(self, wanted):
        deadline = time.monotonic() + 15
        while wanted not in self.unread:
            assert time.monotonic() < deadline, f"no {wanted} after {self.unread[-60:]}"
            if select.select([self.terminal], [], [], 0.1)[0]:
                self.unread += os.read(self.terminal, 65536)
        before, _, self.unread = self.unread.partition(wanted)
        return before

    def type(self, keys, wanted):
        os.write(self.terminal, keys)
        return self.read_to(wanted)

    def play(self):
        self.type(b'"$PROGRAM" play --for 120s\n', HINT)
        self.job = os.tcgetpgrp(self.terminal)

    def suspend(self, kind):
        os.kill(self.job, kind)
        self.read_to(PROMPT)

    def resume(self):
        self.type(b"fg\n", HINT)

    def wait_for_modes(self, modes):
        for _ in range(25):
            if termios.tcgetattr(self.terminal) == modes:
                return
            self.read_to(HINT)
        raise AssertionError("it's playing with the shell's modes")

    def stop_by(self, key):
        printed = self.type(key, PROMPT)
        self.job = None
        assert self.type(b"echo $?\n", PROMPT).split()[-1] == b"0"
        return printed


for kind in (signal.SIGTSTP, signal.SIGSTOP):
    with Shell() as shell:
        shell.play()
        shell.suspend(kind)
        shell.resume()
        shell.stop_by(b" ")

# However it was interrupted, it has the keys again, and it hands the terminal back as it found it.
keys = itertools.cycle([b" ", b"q", b"\r", b"\x1b", b"\x1b[A", b"\x03", b"\x1a", b"\x7f", "é".encode()])
interruptions = list(itertools.product([signal.SIGTSTP, signal.SIGSTOP], [False, True]))
for times in range(4):
    for history in itertools.product(interruptions, repeat=times):
        with Shell() as shell:
            before = termios.tcgetattr(shell.terminal)
            shell.play()
            playing = termios.tcgetattr(shell.terminal)
            for kind, by_way_of_background in history:
                shell.suspend(kind)
                if by_way_of_background:
                    shell.type(b"bg; wait %1\n", PROMPT)  # It stops again when it needs the terminal.
                shell.resume()
                shell.wait_for_modes(playing)
            printed = shell.stop_by(next(keys))
            assert NORMAL_SCREEN in printed.rpartition(HINT)[2], history
            assert termios.tcgetattr(shell.terminal) == before, history
