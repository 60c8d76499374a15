"""Runs the built program, $PROGRAM, on a session."""

import csv
import os
import subprocess


def run(session, *options):
    """Returns the page that's published."""
    outcome = launch(session, options)
    assert outcome.returncode == 0, outcome
    return outcome.stdout


def refusal(session, *options, exit_code, **settings):
    """Checks that nothing is published, and returns standard error. `settings` are for subprocess.run."""
    outcome = launch(session, options, **settings)
    assert (outcome.returncode, outcome.stdout) == (exit_code, ""), outcome
    return outcome.stderr


def launch(session, options, **settings):
    command = [os.environ["PROGRAM"], *write_files(session), *options]
    return subprocess.run(command, capture_output=True, text=True, **settings)


def write_files(session):
    """Writes the files in the current folder, and returns the program's arguments."""
    tables = {
        "enrollments.csv": [("student", "paper")]
        + [(student, paper) for student, papers in session.enrollments.items() for paper in papers],
        "periods.csv": [("date", "start", "end"), *session.periods],
        "halls.csv": [("hall", "desks"), *session.halls.items()],
        "together.csv": [("group", "paper")]
        + [(at, paper) for at, group in enumerate(session.together) for paper in group],
    }
    arguments = ["enrollments.csv", "periods.csv", "halls.csv", "--together", "together.csv"]
    for option, header, rows in [
        ("when", ("paper", "rule", "from", "to"), session.when),
        ("lengths", ("paper", "minutes"), session.lengths),
        ("closed", ("hall", "from", "to"), session.closed),
        ("extra", ("student", "percent"), session.extra),
    ]:
        if rows:
            tables[f"{option}.csv"] = [header, *rows]
            arguments += [f"--{option}", f"{option}.csv"]
    for name, rows in tables.items():
        with open(name, "w", newline="") as file:
            csv.writer(file, lineterminator="\n").writerows(rows)
    return arguments
