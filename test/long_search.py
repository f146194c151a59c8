#!/usr/bin/env python3
# Sends the built server huge searches. Refusing one takes milliseconds, and reading one takes
# seconds, which a scene's simulated clock wouldn't show.
import json
import os
import subprocess
import time
import urllib.error
import urllib.request

QUERIES = {
    "search": " ".join(f"w{i}" for i in range(100_000)),
    "filter": ",".join(f"status:{i}" for i in range(60_000)),
    "sort": ",".join(f"f{i}" for i in range(100_000)),
}


def ask(query):
    request = urllib.request.Request(
        os.environ["URL"] + "/_calls/results/search",
        json.dumps({"query": query}).encode(),
        {"content-type": "application/json"},
    )
    began = time.monotonic()
    try:
        reply = urllib.request.urlopen(request, timeout=60)
    except urllib.error.HTTPError as refusal:
        reply = refusal
    return json.load(reply), time.monotonic() - began


server = subprocess.Popen([os.environ["PROGRAM"]], stdout=subprocess.PIPE, text=True)
try:
    assert server.stdout.readline().startswith("ready")
    for field, text in QUERIES.items():
        # Taking the fastest of three allows for a busy machine.
        replies, seconds = zip(*(ask({field: text}) for _ in range(3)))
        assert all(it["message"] == "That search is too long." for it in replies), replies
        assert min(seconds) < 1, f"a long {field} took {min(seconds):.1f} s to refuse"
finally:
    server.terminate()
    server.wait()
