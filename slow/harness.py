"""What the slow scripts share. Importing it builds the server, and moves to an empty folder.

Set PROGRAM to use a build that's already there.
"""
import atexit
import datetime
import os
import pathlib
import shutil
import socket
import subprocess
import sys
import tempfile
import time

PROJECT = pathlib.Path(__file__).resolve().parent.parent
FOLDER = pathlib.Path(tempfile.mkdtemp())
atexit.register(shutil.rmtree, FOLDER)

# A script can't wait for days, so it runs a copy of the server whose date can be set ahead.
MAIN_WITH_CLOCK = """
data ClockAhead { lead: Duration }

ClockAhead is Clock {
  fn now(self) -> Moment { Clock.now() + @lead }
  fn monotonic(self) -> MonotonicTime { Clock.monotonic() }
  fn monotonic_micros(self) -> Int { Clock.monotonic_micros() }
}

fn main() {
  hours = (Env.get("HOURS_AHEAD") else "0").to_int() else panic("HOURS_AHEAD isn't a number")
  with Clock = ClockAhead { lead: 1h * hours } { real_main() }
}
"""


def build():
    shutil.copytree(PROJECT / "src", FOLDER / "src")
    shutil.copy(PROJECT / "package.stet", FOLDER)
    main = FOLDER / "src/main.stet"
    main.write_text(main.read_text().replace("fn main()", "fn real_main()") + MAIN_WITH_CLOCK)
    subprocess.run(["stet", "build"], check=True)
    return str(FOLDER / "tmp/main")


os.chdir(FOLDER)
os.environ["PROGRAM"] = os.environ.get("PROGRAM") or build()
with socket.create_server(("127.0.0.1", 0)) as unused:
    os.environ["PORT"] = str(unused.getsockname()[1])

sys.path.append(str(PROJECT / "test"))
import client
from client import call


def column(x, count):
    return [{"x": x, "y": y} for y in range(count)]


def ahead(**length):
    return (datetime.datetime.now(datetime.timezone.utc) + datetime.timedelta(**length)).isoformat()


class Service:
    """An empty service, with six customers and two operators."""

    def __init__(self, **settings):
        shutil.rmtree("data", ignore_errors=True)
        client.log.seek(0)
        client.log.truncate()
        self.server = client.start(**settings)

    def __enter__(self):
        self.admin = client.log_in_admin()
        self.customers = [client.member(self.admin, f"customer{n}", "customer") for n in range(6)]
        self.operator = client.member(self.admin, "operator", "operator")
        self.rival = client.member(self.admin, "rival", "operator")
        return self

    def __exit__(self, *_):
        self.server.kill()
        self.server.wait()

    def restart(self, **settings):
        self.__exit__()
        self.server = client.start(**settings)

    def place(self, cells, count=1, **dates):
        """Returns each order's customer and path. A lone order is the last customer's."""
        body = {"cells": cells, "span_days": 1, **dates}
        owners = [self.customers[n % 5 if count > 1 else 5] for n in range(count)]
        return [(o, f"/orders/{call(o, 'POST', '/orders', body, 201)['id']}") for o in owners]

    def count_open(self):
        count = 0
        for customer in self.customers:
            page = {"next": ""}
            while "next" in page:
                page = call(customer, "GET", f"/orders?limit=200&from={page['next']}")
                count += sum(order["status"] == "open" for order in page["orders"])
        return count

    def is_on_offer(self, cell):
        body = {"satellite": "Heron", "max_length": 1000, "reach": [cell | {"cloud": 0}]}
        claimed = call(self.rival, "POST", "/passes", body, (201, 204))
        return claimed is not None and claimed["targets"] == [cell]

    def has_logged(self, words):
        return words in pathlib.Path("server.log").read_text()


def claim_all(operator, cells, count, cloud=60):
    reach = [cell | {"cloud": cloud} for cell in cells]
    return [{"id": client.claim(operator, reach)["id"]} for _ in range(count)]


def wait_until(is_done, limit, label, began=None):
    """Returns how many seconds it took, which mustn't be over the limit."""
    began = began or time.monotonic()
    while not is_done() and time.monotonic() - began <= limit:
        time.sleep(0.2)
    took = time.monotonic() - began
    print(f"{label}: {took:.1f} s", flush=True)
    assert took <= limit, f"that should take at most {limit:.0f} s"
    return took
