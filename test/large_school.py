#!/usr/bin/env python3
# Times the built server on a school with ten obstacles, 10,000 students and 200 newcomers. That's
# filled once, and each check starts from its own copy of the data.
import random, re, shutil, time
from concurrent.futures import ThreadPoolExecutor
from decimal import Decimal

from built_server import PASSWORD, Client, signed_in_director, wait_for

STUDENTS, NEWCOMERS, MOST_TIMES_SLOWER = 10_000, 200, 30
HIGHEST_PRICE = ("999999999.99", "999999999.99", [1] * 10)


def contact(i):
    surname = "".join("abcdefghij"[int(digit)] for digit in str(i))
    return {"name": f"Maria da Conceição {surname}", "phone": f"(81) 9{i:08}"}


WHOLE_LIST = "\n".join("\t".join(contact(i).values()) for i in range(STUDENTS))


def logged_lines():
    # The server may be partway through a line, and even through a letter.
    with open("log", "rb") as log:
        return log.read().rpartition(b"\n")[0].decode()


def join_and_reply(i):
    student, email = Client(), f"s{i}@example.com"
    details = {**contact(i), "email": email, "password": PASSWORD}
    student.call("account/join", **details, code=None)
    mail = re.compile(f'to "{email}".*?mail:   ([\\w-]+)', re.S)
    code = wait_for(lambda: mail.search(logged_lines())).group(1)
    student.call("account/join", **details, code=code)
    questions = student.call("my_reply/get")["sheet"]["questions"]
    answers = {"ticked": [questions[i % 10]["id"]], "other": ""}
    student.call("my_reply/save", seen=questions, change={"was": None, "now": answers})


def fill_school(director):
    for i in range(10):
        director.call("obstacles/add", details={"name": f"No. {i}", "remedy": "Fix it", "cost": "1"})
    director.send("plan/set_budget", change={"was": "0", "now": "20000.50"})
    director.call("students/add", lines=WHOLE_LIST)
    list(ThreadPoolExecutor(4).map(join_and_reply, range(NEWCOMERS)))


def record_calls(director, words=""):
    """Records a call for everyone on the list, and returns each student's ticks by their id."""
    ids = [it["id"] for it in director.call("obstacles/list")]
    students = [it["id"] for it in director.call("students/list")]
    assert len(students) == STUDENTS

    # Every set of ticks comes up, and most students have few.
    rng = random.Random(1)
    ticks = {
        student: {id for at, id in enumerate(ids) if (i >> at & 1 if i < 1024 else rng.random() < 0.3)}
        for i, student in enumerate(students)
    }
    questions = director.call("phone_replies/get", student_id=students[0])["sheet"]["questions"]

    def record(student):
        change = {"was": None, "now": {"ticked": list(ticks[student]), "other": words}}
        director.send("phone_replies/record", student_id=student, seen=questions, change=change)

    list(ThreadPoolExecutor(16).map(record, students))
    return ticks


def set_prices(director, fixed, per_group, sizes):
    """Gives every obstacle these costs, and returns each one's group size by its id."""
    size_of = {}
    for it, size in zip(director.call("obstacles/list"), sizes):
        now = {**it["details"], "cost": fixed, "group_cost": per_group, "group_size": size}
        director.send("obstacles/update", id=it["id"], change={"was": it["details"], "now": now})
        size_of[it["id"]] = size
    return size_of


# Every open screen runs its queries again after each change, so none may take much longer than
# listing the students does. That comparison holds on a slow machine too.
def check_screens(director):
    newcomers = director.call("newcomers/list")["newcomers"]
    assert len(newcomers) == NEWCOMERS
    assert all([entry["contact"] for entry in it["likely"]] == [it["contact"]] for it in newcomers)

    plain = director.best_time("students/list")
    for path in ["newcomers/count", "plan/report", "results/get", "people/list", "newcomers/list"]:
        taken = director.best_time(path)
        print(f"{path} took {taken * 1000:.0f} ms, and students/list {plain * 1000:.0f} ms")
        assert taken <= MOST_TIMES_SLOWER * plain, f"{path} is too slow"

    # Adding a newcomer looks through the whole list for look-alikes, while other changes wait.
    list(ThreadPoolExecutor(4).map(join_and_reply, range(STUDENTS, STUDENTS + 7)))
    times = []
    for newcomer in director.call("newcomers/list")["newcomers"]:
        if not newcomer["likely"]:
            start = time.monotonic()
            director.send("newcomers/add_to_list", account_id=newcomer["account_id"], shown=[])
            times.append(time.monotonic() - start)
    print(f"newcomers/add_to_list took {min(times) * 1000:.0f} ms")
    assert len(times) == 7 and min(times) <= MOST_TIMES_SLOWER * plain, "adding is too slow"


def check_pasting_again(director):
    # Half the newcomers are matched to an entry with another number, so only their account has theirs.
    for newcomer in director.call("newcomers/list")["newcomers"][::2]:
        [entry] = newcomer["likely"]
        change = {"was": entry["contact"], "now": {**entry["contact"], "phone": "3222-1000"}}
        director.send("students/correct", id=entry["id"], change=change)
        director.send("newcomers/match_to", account_id=newcomer["account_id"], student_id=entry["id"])

    assert director.call("students/add", lines=WHOLE_LIST) == {"added": 0, "already_listed": STUDENTS}
    taken = director.best_time("students/add", lines=WHOLE_LIST)
    print(f"Pasting the list again took {taken * 1000:.0f} ms")
    assert taken < 1, "pasting is too slow"


# The plan has to be right to the centavo, even at the highest prices.
def check_full_plan(director):
    ticks = record_calls(director)
    for fixed, per_group, sizes in [("200.10", "4.31", range(1, 11)), HIGHEST_PRICE]:
        size_of = set_prices(director, fixed, per_group, sizes)
        report = director.call("plan/report")
        assert report["replied"] == STUDENTS
        for plan in [report["best"], *report["other_budgets"][::20], report["other_budgets"][-1]]:
            removed = {change["id"] for change in plan["changes"]}
            freed = [student for student in ticks if ticks[student] <= removed]
            total = 0
            for change in plan["changes"]:
                paid_for = {student for student in freed if change["id"] in ticks[student]}
                cost = Decimal(fixed) + Decimal(per_group) * -(-len(paid_for) // size_of[change["id"]])
                assert (change["head_count"], Decimal(change["cost"])) == (len(paid_for), cost)
                total += cost
                if plan is report["best"]:
                    listed = director.call("head_counts/get", id=change["id"])["students"]
                    assert sorted(it["id"] for it in listed) == sorted(paid_for)
            assert (plan["freed"], Decimal(plan["cost"])) == (len(freed), total)

        first = {"id": next(iter(size_of))}
        for path, arguments in [("plan/report", {}), ("results/get", {}), ("head_counts/get", first)]:
            taken = director.best_time(path, **arguments)
            print(f"With {STUDENTS} replies, {path} took {taken * 1000:.0f} ms")
            assert taken < 1, f"{path} is too slow"


def check_clearing(director):
    words = "ã" * 300
    students = list(record_calls(director, words))
    set_prices(director, *HIGHEST_PRICE)
    cleared, times = students[::1500], []
    for student in cleared:
        start = time.monotonic()
        director.send("written_in/clear", student_id=student, seen=words)
        times.append(time.monotonic() - start)

    shown = {it["student_id"]: it["other"] for it in director.call("results/get")["outcomes"]}
    assert shown == {student: "" if student in cleared else words for student in students}
    for path, taken in [("written_in/clear", min(times)), ("results/get", director.best_time("results/get"))]:
        print(f"With the longest words, {path} took {taken * 1000:.0f} ms")
        assert taken < 1, f"{path} is too slow"


with signed_in_director() as director:
    fill_school(director)
shutil.move("data", "filled")

for check in [check_screens, check_pasting_again, check_full_plan, check_clearing]:
    shutil.copytree("filled", "data")
    with signed_in_director() as director:
        check(director)
    shutil.rmtree("data")
