"""What the scripts share: the built server, and clients to call it with."""
import contextlib, http.client, json, os, re, subprocess, time, uuid
from concurrent.futures import ThreadPoolExecutor

PORT, PASSWORD = int(os.environ["PORT"]), "a-long-password"
SHIP = "\U0001F6A2"  # a character that takes four bytes

# In this zone it's about noon, so the day can't change while a script runs.
HOURS_AHEAD = 12 - time.gmtime().tm_hour


class Client:
    def __init__(self, email=None):
        self.cookie = ""
        if email:
            self.call("account/sign_in", email=email, password=PASSWORD)

    def call(self, export, **arguments):
        status, body = self.post(export, **arguments)
        assert status == 200, (export, status, body)
        return json.loads(body)

    def post(self, export, **arguments):
        connection = http.client.HTTPConnection("127.0.0.1", PORT, timeout=60)
        headers = {"content-type": "application/json", "idempotency-key": uuid.uuid4().hex}
        if self.cookie:
            headers["cookie"] = self.cookie
        connection.request("POST", "/_calls/" + export, json.dumps(arguments), headers)
        reply = connection.getresponse()
        body = reply.read()
        self.cookie = reply.getheader("set-cookie", self.cookie).split(";")[0]
        connection.close()
        return reply.status, body


def wait_for_log(pattern, count=1):
    for _ in range(600):
        found = re.findall(pattern, open("server.log").read())
        if len(found) >= count:
            return found[count - 1]
        time.sleep(0.05)
    raise TimeoutError(pattern)


def invite(clerk, number):
    email = f"member{number}@example.com"
    clerk.call("people/invite", profile={"name": f"Member {number}"}, email=email, role="member")
    code = wait_for_log(r"/reset#([\w-]+)", number)
    Client().call("reset/set_password", code=code, password=PASSWORD)
    return Client(email)


def set_up(clerk, places):
    """Sets up a sitting for today, which the first minister attends. Returns its id."""
    today = time.strftime("%Y-%m-%d", time.gmtime(time.time() + HOURS_AHEAD * 3600))
    return clerk.call("sittings/add", plan={"date": today, "places": places, "minister_ids": [1]})


def in_parallel(call, items):
    with ThreadPoolExecutor(4) as threads:
        return list(threads.map(call, items))


def timed(client, export, **arguments):
    began = time.monotonic()
    result = client.call(export, **arguments)
    seconds = time.monotonic() - began
    print(f"{export}: {seconds * 1000:.0f} ms")
    assert seconds < 5
    return result


@contextlib.contextmanager
def running_server():
    settings = dict(
        os.environ,
        TZ=f"ISL{-HOURS_AHEAD}",
        SMTP="log",
        ADMIN_EMAIL="clerk@example.com",
        ADMIN_PASSWORD=PASSWORD,
    )
    with open("server.log", "w") as log:
        server = subprocess.Popen([os.environ["PROGRAM"]], env=settings, stdout=log, stderr=log)
    try:
        wait_for_log("listening on")
        yield
    finally:
        server.terminate()
        server.wait()
