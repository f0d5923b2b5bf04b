#!/usr/bin/env python3
"""Starts the built server on data_of_0008.zip, which the release of saved/0008 wrote.

Dee and Eve are directors. Under that release, Eve invited Fay and Gus, and Dee named a scenario "Live".
"""
import os, pathlib, urllib.error, zipfile
from served import signed_in, with_server


def check_invitations():
    """Only the invitation that Eve sends again is known to be hers."""
    dee = signed_in("dee@example.com")
    ids = {person["name"]: person["id"] for person in dee("people/list")}
    signed_in("eve@example.com")("people/invite_again", id=ids["Gus"])
    dee("people/set_disabled", id=ids["Eve"], is_disabled=True)
    assert [person["name"] for person in dee("people/list") if person["is_disabled"]] == ["Eve", "Gus"]


def check_scenario():
    dee = signed_in("dee@example.com")
    [budget] = dee("budgets/list")
    [compared] = dee("comparison/one", budget_id=budget["id"])["scenarios"]
    id = compared["scenario"]["id"]

    def change(**details):
        was = dee("scenario/one", id=id)["scenario"]["details"]
        return dee("scenario/update", id=id, change={"was": was, "now": was | details})

    assert change(total=950) == {"name": "Live", "total": 950}
    dee("publishing/publish", seen=dee("publishing/preview", id=id)["proposal"])
    assert change(name="Old") == {"name": "Old", "total": 950}
    try:
        change(name="Live")
        raise AssertionError("it got its old name back")
    except urllib.error.HTTPError as refusal:
        assert b"That name is kept for the live ranking." in refusal.read()


os.umask(0o077)
zipfile.ZipFile(pathlib.Path(__file__).with_suffix(".zip")).extractall("data")
with_server(check_invitations)
with_server(check_scenario)
