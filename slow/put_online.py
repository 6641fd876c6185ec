#!/usr/bin/env python3
# Follows README.md's "Putting it online" on a clean clone of the last commit. It then uses the
# released server, backs it up, and starts another on the backup. It takes some minutes.
#
# A copy of Stet may lack the tools that `stet deploy` runs. This then tries all but the backup, and
# exits with 3, as stet does when it can't tell.
import contextlib
import json
import os
import pathlib
import re
import socket
import subprocess
import sys
import tempfile
import time
import urllib.request
import uuid

PASSWORD = "a-long-test-password"
project = pathlib.Path(__file__).resolve().parent.parent
with socket.create_server(("127.0.0.1", 0)) as free:
    PORT = free.getsockname()[1]
URL = f"http://127.0.0.1:{PORT}"


def call(browser, route, **arguments):
    headers = {"Content-Type": "application/json", "Origin": URL, "Idempotency-Key": str(uuid.uuid4())}
    request = urllib.request.Request(f"{URL}/_calls/{route}", json.dumps(arguments).encode(), headers)
    return json.loads(browser.open(request, timeout=60).read())


def new_browser():
    return urllib.request.build_opener(urllib.request.HTTPCookieProcessor())


def signed_in(name):
    browser = new_browser()
    call(browser, "account/sign_in", email=f"{name}@example.com", password=PASSWORD)
    return browser


def soon(find):
    for _ in range(300):
        with contextlib.suppress(OSError):
            if found := find():
                return found
        time.sleep(0.1)
    raise SystemExit("the server didn't answer")


@contextlib.contextmanager
def serving(folder, **more):
    settings = {"PORT": str(PORT), "DATA": folder, "SMTP": "log", "STET_BEHIND_PROXY": "none"}
    server = subprocess.Popen(["out/main"], env=os.environ | settings | more, stderr=open("server.log", "w"))
    try:
        soon(lambda: urllib.request.urlopen(f"{URL}/healthz"))
        yield signed_in("chair")
    finally:
        server.terminate()
        server.wait()


def new_judge(chair, name):
    email = f"{name}@example.com"
    call(chair, "people/invite", name=name, email=email)
    link = soon(lambda: re.search(re.escape(email) + r".*?/reset#(\w+)", open("server.log").read(), re.DOTALL))
    call(new_browser(), "reset/set_password", code=link[1], password=PASSWORD)
    return signed_in(name)


def release_and_deploy():
    """Runs the README's own two commands, and returns whether this Stet could run the second."""
    section = open("README.md").read().split("## Putting it online")[1]
    release, deploy = re.search(r"run `(stet .*?)` and then `(stet .*?)`", section).groups()
    subprocess.run(release.split(), check=True)
    deployed = subprocess.run(deploy.split(), stdout=subprocess.PIPE, stderr=subprocess.STDOUT, text=True)
    print(deployed.stdout)
    if deployed.returncode == 3 and "isn't beside this stet" in deployed.stdout:
        return False
    deployed.check_returncode()
    assert os.path.exists("Dockerfile")
    return True


with tempfile.TemporaryDirectory() as clone:
    subprocess.run(["git", "clone", "--quiet", project, clone], check=True)
    os.chdir(clone)
    is_deployed = release_and_deploy()

    with serving("data", ADMIN_EMAIL="chair@example.com", ADMIN_PASSWORD=PASSWORD) as chair:
        ann, ben = new_judge(chair, "ann"), new_judge(chair, "ben")
        salt = call(chair, "entries/add", details={"title": "Salt", "author": "Iris Vane", "pages": 300})
        call(ben, "piles/add", book_id=salt, judge_id=call(ben, "account/me")["id"])
        call(ann, "step_backs/declare", book_id=salt, reason="")
        if is_deployed:
            subprocess.run(["out/backup", "--from", "data", "--to", "backup"], check=True)

    with serving("backup" if is_deployed else "data", DATA_THERE="1") as chair:
        page = call(chair, "books/one", id=salt)
        assert page["book"]["details"]["title"] == "Salt"
        assert {row["judge"]["name"]: row["standing"] for row in page["panel"]} == {"ben": "on_pile", "ann": "stepped_back"}

if not is_deployed:
    print("The release works, and keeps its data. This Stet can't deploy, so the backup WASN'T TRIED.")
    sys.exit(3)
print("The release, the deploy and the backup all work.")
