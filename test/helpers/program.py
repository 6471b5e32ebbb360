"""Runs the built program. The scripts see it only from outside, and share no code with it."""
import os
import subprocess


def toast(*arguments, account="", exit_code=0):
    """Gives it the account as standard input, checks its exit code and returns the finished run."""
    command = [os.environ["PROGRAM"], *map(str, arguments)]
    run = subprocess.run(command, input=account, capture_output=True, encoding="utf-8")
    assert run.returncode == exit_code, (arguments, run.returncode, run.stderr)
    return run
