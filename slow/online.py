#!/usr/bin/env python3
"""Follows README.md's "Putting it online" in a clean checkout of HEAD, which takes ten minutes.

The first supervisor lists a holiday on the released server, and a server that's started on a backup
has to have it. It exits with 77 if all went well up to a step that needs Stet's extra tools, and
this machine doesn't have them.
"""
import os, pathlib, subprocess, sys, tempfile

PROJECT = pathlib.Path(__file__).resolve().parent.parent
os.environ.setdefault("PORT", "18080")
sys.path.insert(0, str(PROJECT / "test"))
from harness import PORT, from_now, plan, running_server


def released_server(**storage):
    return running_server(
        "out/main", HOST="127.0.0.1", HOSTS="book.example.com", STET_BEHIND_PROXY="none",
        SMTP=f"127.0.0.1:{PORT + 1}", SITE_URL="https://book.example.com", **storage,
    )


def holidays(sue):
    return [listing["holiday"] for listing in sue.call("periods/list")]


def go_online():
    subprocess.run(["stet", "release", "--verify", "--target", "x86_64-linux-gnu"], check=True)
    deploy = subprocess.run(["stet", "deploy", "docker"], capture_output=True, text=True)
    with released_server(DATA="data") as sue:
        sue.call("planning/add", zone_name="UTC", plan=plan(0, from_now(3600)), holiday="Christmas")
    with released_server(DATA="data", DATA_THERE="1") as sue:
        assert holidays(sue) == ["Christmas"]
        print("The released server works, and keeps its data.")

        said = deploy.stdout + deploy.stderr
        if deploy.returncode != 0 and "isn't beside this stet" in said:
            print(f"NOT TESTED: the Dockerfile and the backup. {said}")
            sys.exit(77)
        assert deploy.returncode == 0, said
        subprocess.run(["out/backup", "--from", "data", "--to", "backup"], check=True)
    with released_server(DATA="backup", DATA_THERE="1") as sue:
        assert holidays(sue) == ["Christmas"]
        print("So does one that's started on a backup.")


with tempfile.TemporaryDirectory() as checkout:
    subprocess.run(["git", "clone", "--quiet", PROJECT, checkout], check=True)
    os.chdir(checkout)
    go_online()
