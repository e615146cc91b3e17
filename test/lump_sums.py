#!/usr/bin/env python3
# Starts the built server on data from before there were costs per group. That release saved
# lump_sums.zip, with the replies of group_cost_school (src/helpers/schools.tests), three costs
# and a budget of R$650.
import pathlib, zipfile

from built_server import signed_in_director

zipfile.ZipFile(pathlib.Path(__file__).with_suffix(".zip")).extractall()
with signed_in_director() as director:
    assert [it["price"] for it in director.call("obstacles/list")] == [
        {"fixed": fixed, "per_group": "0.00", "group_size": 1} for fixed in ["300.00", "500.00", "120.00"]
    ]

    report = director.call("plan/report")
    best = report["best"]
    assert (report["budget"], report["replied"], best["freed"], best["cost"]) == ("650.00", 9, 5, "420.00")
    assert [(it["obstacle"], it["head_count"], it["cost"]) for it in best["changes"]] == [
        ("Fare", 3, "300.00"),
        ("Start", 2, "120.00"),
    ]
