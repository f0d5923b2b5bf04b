#!/usr/bin/env python3
"""Starts the built server on data_of_0002.zip, which the release of saved/0002 wrote.

Dee and Eve are directors, and Ann heads every department. Under that release:
- Mowing (Parks), Potholes (Roads) and Pool (Parks) were ranked, and then Dee returned Parks.
- Ann handed in Library. Eve changed it as its head, and then Ann changed it and handed it in five times.
- Eve started a draft for Museum as its head, which left no event.
"""
import os, pathlib, urllib.error, zipfile
from served import signed_in, wait_for, with_server


def ladder_ids(director):
    [budget] = director("budgets/list")
    return {
        department["details"]["name"]: {"budget_id": budget["id"], "department_id": department["id"]}
        for department in director("departments/list")
    }


def act(person, export, id, **arguments):
    person(export, id=id, revision=person("ladders/one", **id)["ladder"]["revision"], **arguments)


def check_ladders():
    ann, ids = signed_in("ann@example.com"), ladder_ids(signed_in("dee@example.com"))
    found = {}
    for name, id in ids.items():
        page = ann("ladders/one", **id)
        steps = [(step["title"], step["amount"]) for step in page["ladder"]["steps"]]
        events = [f"{event['by']} {event['status']}" for event in reversed(page["history"]["events"])]
        found[name] = (page["ladder"]["status"], page["ladder"]["revision"], steps, events)

    accepted = ["Ann handed_in", "Dee accepted"]
    reworked = ["Ann handed_in", "Eve draft", "Ann handed_in"] + ["Ann draft", "Ann handed_in"] * 4
    assert found == {
        "Parks": ("returned", 4, [("Mowing", 300), ("Pool", 100)], accepted + ["Dee returned"]),
        "Roads": ("accepted", 3, [("Potholes", 400)], accepted),
        "Library": ("handed_in", 13, [("Books", 7)], reworked),
        "Museum": ("draft", 1, [("Guides", 5)], []),
    }, found


def copy_live():
    dee = signed_in("dee@example.com")
    budget_id = ladder_ids(dee)["Parks"]["budget_id"]
    assert dee("comparison/one", budget_id=budget_id)["scenarios"] == []
    id = dee("scenario/add", budget_id=budget_id, name="Cut")
    assert dee("scenario/one", id=id)["board"] == dee("ranking/one", budget_id=budget_id)["board"]


def put_parks_back():
    ann, dee = signed_in("ann@example.com"), signed_in("dee@example.com")
    ids = ladder_ids(dee)
    parks, roads = ids["Parks"]["department_id"], ids["Roads"]["department_id"]
    act(ann, "ladders/hand_in", ids["Parks"])
    act(dee, "reviews/accept", ids["Parks"])

    budget_id = ids["Parks"]["budget_id"]
    board = dee("ranking/one", budget_id=budget_id)["board"]
    assert board["turns"] == [roads]
    assert board["lineup"] == {"turns": [parks, roads, parks], "out": [parks]}

    seen = {"turns": [roads], "revisions": [[parks, 6], [roads, 3]], "total": 1000}
    dee("ranking/arrange", budget_id=budget_id, seen=seen, turns=board["lineup"]["turns"])
    assert [step["place"] for step in ann("ladders/one", **ids["Parks"])["outcome"]["ranked"]] == [0, 2]


def change_and_hand_in(head, id):
    was = head("ladders/one", **id)["ladder"]["steps"]
    head("ladders/save", id=id, change={"was": was, "now": [was[0] | {"amount": 99}]})
    act(head, "ladders/hand_in", id)


def check_acceptance_and_mail():
    ann, dee, eve = (signed_in(f"{name}@example.com") for name in ["ann", "dee", "eve"])
    ids = ladder_ids(dee)
    for id in [ids["Library"], ids["Museum"]]:
        change_and_hand_in(ann, id)
        try:
            act(eve, "reviews/accept", id)
            raise AssertionError("Eve accepted a ladder that she had changed")
        except urllib.error.HTTPError as refusal:
            assert b"This ladder is your own" in refusal.read()
        act(dee, "reviews/accept", id)

    # Library had been handed in six times already, and Museum never.
    log = pathlib.Path("server.log")
    wait_for(lambda: "Museum: the ladder has been handed in" in log.read_text())
    wait_for(lambda: "Museum: the ladder has been accepted" in log.read_text())
    assert "Library: the ladder has been handed in" not in log.read_text()


os.umask(0o077)
zipfile.ZipFile(pathlib.Path(__file__).with_suffix(".zip")).extractall("data")
with_server(check_ladders)
with_server(copy_live)
with_server(put_parks_back)
with_server(check_acceptance_and_mail)
