"""Starts the built server and calls it, for the scripts here and in slow/. It isn't a test."""
import contextlib, datetime, http.client, json, os, subprocess, time, uuid

PASSWORD, PLACES = "a-long-password", 6
PORT = int(os.environ["PORT"])


def wait_for(find):
    deadline = time.time() + 60
    while not (found := find()):
        assert time.time() < deadline, "gave up waiting"
        time.sleep(0.05)
    return found


class Refused(Exception):
    pass


class Person:
    def __init__(self, number):
        # Sign-ins are limited by address, so each has a loopback address of their own.
        self.address, self.cookie = f"127.0.0.{number + 1}", ""

    def call(self, path, **arguments):
        connection = http.client.HTTPConnection("127.0.0.1", PORT, 60, (self.address, 0))
        connection.request("POST", f"/_calls/{path}", json.dumps(arguments), {
            "content-type": "application/json",
            "idempotency-key": str(uuid.uuid4()),
            "cookie": self.cookie,
        })
        reply = connection.getresponse()
        body = reply.read()
        connection.close()
        if reply.status != 200:
            raise Refused(path, reply.status, body)
        self.cookie = reply.getheader("set-cookie", self.cookie).split(";")[0]
        return json.loads(body)

    def timed(self, path, **arguments):
        """Takes the best of three, so that a busy machine doesn't fail it."""
        times = []
        for _ in range(3):
            start = time.time()
            result = self.call(path, **arguments)
            times.append(time.time() - start)
        print(f"{path}: {min(times) * 1000:.0f} ms")
        assert min(times) < 1
        return result


def log():
    with open("server.log") as file:
        return file.read()


def plan(number, closes):
    day = str(datetime.date.today() + datetime.timedelta(days=30 + 20 * number))
    return {
        "first_day": day, "last_day": day, "places": PLACES, "note": "",
        "closing_day": f"{closes:%Y-%m-%d}", "closing_time": f"{closes:%H:%M:%S}",
    }


def from_now(seconds):
    return datetime.datetime.now(datetime.timezone.utc) + datetime.timedelta(seconds=seconds)


@contextlib.contextmanager
def running_server(program, **settings):
    """Runs it in this folder, and gives its first supervisor. `settings` replace the usual ones."""
    usual = {
        "DATA": "data", "ADMIN_EMAIL": "sue@example.com", "ADMIN_PASSWORD": PASSWORD, "SMTP": "log",
        "MAIL_FROM": "book@example.com", "SITE_URL": f"http://127.0.0.1:{PORT}",
    }
    with open("server.log", "w") as file:
        server = subprocess.Popen([program], env={**os.environ, **usual, **settings}, stdout=file, stderr=file)
    try:
        wait_for(lambda: "listening" in log().lower())
        sue = Person(0)
        sue.call("account/sign_in", email="sue@example.com", password=PASSWORD)
        yield sue
    finally:
        server.terminate()
        server.wait()
