# Starts the built server for the scripts in this folder, and calls it as the page would.
import contextlib, http.client, json, os, subprocess, sys, time, uuid

PASSWORD = "a-long-password"


class Client:
    cookie = ""

    def send(self, path, status=200, **arguments):
        connection = http.client.HTTPConnection("127.0.0.1", int(os.environ["PORT"]), timeout=60)
        connection.request("POST", f"/_calls/{path}", json.dumps(arguments), {
            "Content-Type": "application/json",
            "Idempotency-Key": str(uuid.uuid4()),
            "Origin": os.environ["URL"],
            "Cookie": self.cookie,
        })
        response = connection.getresponse()
        body = response.read()
        assert response.status == status, (path, response.status, body)
        self.cookie = response.getheader("Set-Cookie", self.cookie).split(";")[0]
        return body

    def call(self, path, **arguments):
        return json.loads(self.send(path, **arguments), parse_float=str)  # so no centavo is lost

    def best_time(self, path, **arguments):
        times = []
        for _ in range(7):
            start = time.monotonic()
            self.send(path, **arguments)
            times.append(time.monotonic() - start)
        return min(times)


def wait_for(attempt):
    for _ in range(600):
        try:
            if found := attempt():
                return found
        except ConnectionError:
            pass
        time.sleep(0.05)
    sys.exit("The server didn't answer.")


@contextlib.contextmanager
def signed_in_director():
    settings = {"SMTP": "log", "ADMIN_EMAIL": "d@example.com", "ADMIN_PASSWORD": PASSWORD}
    with open("log", "w") as log:
        server = subprocess.Popen([os.environ["PROGRAM"]], env=os.environ | settings, stdout=log, stderr=log)
        try:
            director = Client()
            wait_for(lambda: director.send("account/sign_in", email="d@example.com", password=PASSWORD))
            yield director
        finally:
            server.terminate()
            server.wait()
