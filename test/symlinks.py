#!/usr/bin/env python3
# Runs the built program on a folder that holds a symbolic link, for each way that the link may lead
# to each kind of place. All that the program prints has to be right.
import itertools
import os
import subprocess

TOP = os.getcwd()
LEADS_OUT = "this link leads out of the folder, so name it directly"

# Where a link in dumps/ may lead, and the problem that's reported, if any.
TARGETS = {
    "sub/hill": None,
    "./sub//../sub/hill": None,
    "shortcut/../hill": None,
    "sub/caf\udce9": None,
    f"{TOP}/dumps/sub/hill": None,
    f"/{TOP}/.//dumps/sub/../sub/hill": None,
    "sub": "it's a folder",
    f"{TOP}/dumps": "it's a folder",
    "gone": "no such file or folder",
    "gone/../../hill": "no such file or folder",
    "sub/hill/../../../hill": "it isn't a folder",
    "link.json": "the path or the operation is invalid",
    "..": LEADS_OUT,
    "../hill": LEADS_OUT,
    "../gone": LEADS_OUT,
    "../dumps/sub/hill": LEADS_OUT,
    "sub/../../hill": LEADS_OUT,
    "exit/hill": LEADS_OUT,
    "/": LEADS_OUT,
    "/..": LEADS_OUT,
    "/dev/null": LEADS_OUT,
    f"{TOP}/hill": LEADS_OUT,
    f"{TOP}/dumps-old/hill": LEADS_OUT,
    f"{TOP}/backup/dumps/hill": LEADS_OUT,
    f"{TOP}/dumps/../hill": LEADS_OUT,
}

# The links that dumps/link.json passes through on its way there.
ROUTES = [
    lambda target: {"link.json": target},
    lambda target: {"link.json": "hop", "hop": target},
    lambda target: {"link.json": "sub/hop", "sub/hop": os.path.join("..", target)},
    lambda target: {"link.json": f"{TOP}/dumps/sub/hop", "sub/hop": "../hop", "hop": target},
]

FOLDERS = ["dumps", "./dumps/", f"{TOP}/dumps", "alias"]


def check(folder, links, problem):
    for name, target in links.items():
        os.symlink(target, f"dumps/{name}")

    run = subprocess.run([os.environ["PROGRAM"], folder], capture_output=True, text=True)
    if problem is None:
        expected = (0, direct.stdout, direct.stderr)
    else:
        expected = (1, "", f"radio-inventory: {folder}/link.json: {problem}\n")

    assert (run.returncode, run.stdout, run.stderr) == expected, (folder, links, run.stderr)
    for name in links:
        os.remove(f"dumps/{name}")


os.makedirs("dumps/sub/deep")
os.mkdir("dumps-old")
for path in ["hill", "dumps-old/hill", "dumps/sub/hill", "dumps/sub/caf\udce9"]:
    with open(path, "w") as file:
        file.write('{"name": "hill", "ports": []}')

os.symlink("dumps", "alias")
os.symlink("sub/deep", "dumps/shortcut")
os.symlink("../dumps-old", "dumps/exit")
direct = subprocess.run([os.environ["PROGRAM"], "hill"], capture_output=True, text=True, check=True)

for folder, route, (target, problem) in itertools.product(FOLDERS, ROUTES, TARGETS.items()):
    check(folder, route(target), problem)

# A full path may also spell the folder as the command line does.
for folder in ["alias", "alias/", "alias/.", f"{TOP}/alias", "dumps-old/../dumps"]:
    check(folder, {"link.json": os.path.join(TOP, folder, "sub/hill")}, None)
