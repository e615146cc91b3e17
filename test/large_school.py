#!/usr/bin/env python3
# Fills the built server with 10,000 students and 200 newcomers, and times each screen's query.
# Every open screen runs its queries again after each change, so none may take much longer than
# listing the students does. That comparison holds on a slow machine too.
import http.client, json, os, re, subprocess, sys, time, uuid
from concurrent.futures import ThreadPoolExecutor

STUDENTS, NEWCOMERS, MOST_TIMES_SLOWER = 10_000, 200, 30
PASSWORD = "a-long-password"


class Client:
    cookie = ""

    def send(self, path, **arguments):
        connection = http.client.HTTPConnection("127.0.0.1", int(os.environ["PORT"]), timeout=60)
        connection.request("POST", f"/_calls/{path}", json.dumps(arguments), {
            "Content-Type": "application/json",
            "Idempotency-Key": str(uuid.uuid4()),
            "Origin": os.environ["URL"],
            "Cookie": self.cookie,
        })
        response = connection.getresponse()
        body = response.read()
        assert response.status == 200, (path, response.status, body)
        self.cookie = response.getheader("Set-Cookie", self.cookie).split(";")[0]
        return body

    def call(self, path, **arguments):
        return json.loads(self.send(path, **arguments))

    def best_time(self, path):
        times = []
        for _ in range(7):
            start = time.monotonic()
            self.send(path)
            times.append(time.monotonic() - start)
        return min(times)


def wait_for(attempt):
    for _ in range(600):
        try:
            if found := attempt():
                return found
        except ConnectionError:
            pass
        time.sleep(0.05)
    sys.exit("The server didn't answer.")


def contact(i):
    surname = "".join("abcdefghij"[int(digit)] for digit in str(i))
    return {"name": f"Maria da Conceição {surname}", "phone": f"(81) 9{i:08}"}


def join_and_reply(i):
    student, email = Client(), f"s{i}@example.com"
    details = {**contact(i), "email": email, "password": PASSWORD}
    student.call("account/join", **details, code=None)
    mail = re.compile(f'to "{email}".*?mail:   ([\\w-]+)', re.S)
    code = wait_for(lambda: mail.search(open("log").read())).group(1)
    student.call("account/join", **details, code=code)
    questions = student.call("my_reply/get")["sheet"]["questions"]
    answers = {"ticked": [questions[i % 10]["id"]], "other": ""}
    student.call("my_reply/save", seen=questions, change={"was": None, "now": answers})


def check():
    director = Client()
    wait_for(lambda: director.send("account/sign_in", email="d@example.com", password=PASSWORD))
    for i in range(10):
        director.call("obstacles/add", details={"name": f"No. {i}", "remedy": "Fix it", "cost": "1"})
    director.call("students/add", lines="\n".join("\t".join(contact(i).values()) for i in range(STUDENTS)))
    list(ThreadPoolExecutor(4).map(join_and_reply, range(NEWCOMERS)))

    newcomers = director.call("newcomers/list")["newcomers"]
    assert len(newcomers) == NEWCOMERS
    assert all([entry["contact"] for entry in it["likely"]] == [it["contact"]] for it in newcomers)

    plain = director.best_time("students/list")
    for path in ["newcomers/count", "plan/report", "results/get", "people/list", "newcomers/list"]:
        taken = director.best_time(path)
        print(f"{path} took {taken * 1000:.0f} ms, and students/list {plain * 1000:.0f} ms")
        assert taken <= MOST_TIMES_SLOWER * plain, f"{path} is too slow"

    # Adding a newcomer looks through the whole list for look-alikes, while other changes wait.
    list(ThreadPoolExecutor(4).map(join_and_reply, range(STUDENTS, STUDENTS + 7)))
    times = []
    for newcomer in director.call("newcomers/list")["newcomers"]:
        if not newcomer["likely"]:
            start = time.monotonic()
            director.send("newcomers/add_to_list", account_id=newcomer["account_id"], shown=[])
            times.append(time.monotonic() - start)
    print(f"newcomers/add_to_list took {min(times) * 1000:.0f} ms")
    assert len(times) == 7 and min(times) <= MOST_TIMES_SLOWER * plain, "adding is too slow"


settings = {"SMTP": "log", "ADMIN_EMAIL": "d@example.com", "ADMIN_PASSWORD": PASSWORD}
with open("log", "w") as log:
    server = subprocess.Popen([os.environ["PROGRAM"]], env=os.environ | settings, stdout=log, stderr=log)
    try:
        check()
    finally:
        server.terminate()
        server.wait()
