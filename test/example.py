"""The example in README.md. It runs a command against stand-in services, and then stops them.

    python3 test/example.py tmp/main --once --jobs 1

A day ago, crews uploaded two inspections. All of elm came, but one of oak's photos didn't.
"""
import subprocess
import sys

from stand_ins import Services, piece_of


def run_example(services, command, **streams):
    elm = [
        services.upload("elm", "header", "pipe.json", b'{"pipe": "MH12-MH13"}'),
        services.upload("elm", "codes", "defects.csv", b"4.2,crack"),
        services.upload("elm", "photo", "crack.jpg", b"pixels of a crack"),
    ]
    services.upload_manifest("elm", elm)

    oak = [services.upload("oak", "header", "pipe.json", b'{"pipe": "MH40-MH41"}')]
    services.upload_manifest("oak", oak + [piece_of("photo", "roots.jpg", b"pixels of roots")])

    services.pass_hours(24)
    return subprocess.run(command, env=services.environment(), text=True, timeout=60, **streams)


if __name__ == "__main__":
    if len(sys.argv) < 2:
        sys.exit(__doc__)
    with Services() as stand_ins:
        sys.exit(run_example(stand_ins, sys.argv[1:]).returncode)
