"""Runs the built program."""
import os
import subprocess


def run(*arguments, trace=None):
    command = [os.environ["PROGRAM"], *arguments]
    return subprocess.run(command, input=trace, stdout=subprocess.PIPE, text=True, check=True).stdout
