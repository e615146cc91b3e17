#!/usr/bin/env python3
# Starts the built server on data that has two entries with the same name and number. An earlier
# release saved saved_twins.zip, where Gil Souza has one entry with no number, which is matched to
# an account with (81) 99876-5432, and another with that number as its own. Both tick Fare.
import contextlib, pathlib, shutil, zipfile

from built_server import signed_in_director

NUMBER = "(81) 99876-5432"


@contextlib.contextmanager
def saved_school():
    shutil.rmtree("data", ignore_errors=True)
    zipfile.ZipFile(pathlib.Path(__file__).with_suffix(".zip")).extractall()
    with signed_in_director() as director:
        twins = director.call("students/list")
        assert [(it["contact"]["name"], it["phone"]) for it in twins] == [("Gil Souza", NUMBER)] * 2
        yield director, twins


def correct(director, id, status=200, **changes):
    was = director.call("students/one", id=id)["contact"]
    return director.send("students/correct", status, id=id, change={"was": was, "now": was | changes})


for at in [0, 1]:
    with saved_school() as (director, twins):
        assert director.call("students/add", lines=f"Gil Souza, {NUMBER}")["added"] == 0
        assert b"already on the list" in correct(director, twins[0]["id"], 400, phone=NUMBER)
        correct(director, twins[at]["id"], name="GIL SOUZA")
        correct(director, twins[at]["id"], name="Gil Lima")
        assert b"already on the list" in correct(director, twins[at]["id"], 400, name="Gil Souza")

    with saved_school() as (director, twins):
        director.send("students/remove", seen=twins[at])
        best = director.call("plan/report")["best"]
        assert (best["freed"], best["cost"]) == (1, "50.00")
