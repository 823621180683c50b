"""What the slow scripts share, beyond test/client.py. Importing this lets them import that."""
import atexit
import os
import pathlib
import shutil
import socket
import subprocess
import sys
import tempfile
import time

PROJECT = pathlib.Path(__file__).resolve().parent.parent
sys.path.append(str(PROJECT / "test"))
from client import Service, call, claim, forecast, place

# A script can't wait for days, so it runs a copy of the server whose date can be set ahead.
MAIN_WITH_CLOCK = """
data ClockAhead { lead: Duration }

ClockAhead is Clock {
  fn now(self) -> Moment { Clock.now() + @lead }
  fn monotonic(self) -> MonotonicTime { Clock.monotonic() }
  fn monotonic_micros(self) -> Int { Clock.monotonic_micros() }
}

fn main() {
  hours = (Env.get("HOURS_AHEAD") else "0").to_int() else panic("HOURS_AHEAD isn't a number")
  with Clock = ClockAhead { lead: 1h * hours } { real_main() }
}
"""


def prepare(moves_clock=False):
    """Moves to an empty folder and sets PROGRAM and PORT, as `stet test` does for those in test/.

    It builds the server, unless PROGRAM already names a build. A script that moves the clock always
    gets a build of its own, since an ordinary one ignores HOURS_AHEAD.
    """
    given = None if moves_clock else os.environ.get("PROGRAM")
    program = given and os.path.abspath(given)
    folder = pathlib.Path(tempfile.mkdtemp())
    atexit.register(shutil.rmtree, folder)
    os.chdir(folder)
    os.environ["PROGRAM"] = program or build_in(folder)
    with socket.create_server(("127.0.0.1", 0)) as unused:
        os.environ["PORT"] = str(unused.getsockname()[1])


def build_in(folder):
    shutil.copytree(PROJECT / "src", folder / "src")
    shutil.copy(PROJECT / "package.stet", folder)
    main = folder / "src/main.stet"
    main.write_text(main.read_text().replace("fn main()", "fn real_main()") + MAIN_WITH_CLOCK)
    subprocess.run(["stet", "build"], check=True, cwd=folder)
    return str(folder / "tmp/main")


class ServiceWithMembers(Service):
    """A service that starts with six customers and two operators."""

    def set_up(self):
        super().set_up()
        self.customers = [self.member(f"customer{n}", "customer") for n in range(6)]
        self.operator = self.member("operator", "operator")
        self.rival = self.member("rival", "operator")

    def place(self, cells, count=1, **dates):
        """Returns each order's customer and path. A lone order is the last customer's."""
        owners = [self.customers[n % 5 if count > 1 else 5] for n in range(count)]
        return [(owner, place(owner, cells, span_days=1, **dates)) for owner in owners]

    def count_open(self):
        count = 0
        for customer in self.customers:
            page = {"next": ""}
            while "next" in page:
                page = call(customer, "GET", f"/orders?limit=200&from={page['next']}")
                count += sum(order["status"] == "open" for order in page["orders"])
        return count

    def is_on_offer(self, cell):
        claimed = claim(self.rival, forecast([cell], 0), (201, 204))
        return claimed is not None and claimed["targets"] == [cell]


def claim_all(operator, cells, count, cloud=60):
    reach = forecast(cells, cloud)
    return [{"id": claim(operator, reach)["id"]} for _ in range(count)]


def wait_until(is_done, limit, label, began=None):
    """Returns how many seconds it took, which mustn't be over the limit."""
    began = began or time.monotonic()
    while not is_done() and time.monotonic() - began <= limit:
        time.sleep(0.2)
    took = time.monotonic() - began
    print(f"{label}: {took:.1f} s", flush=True)
    assert took <= limit, f"that should take at most {limit:.0f} s"
    return took
