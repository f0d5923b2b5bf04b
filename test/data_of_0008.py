#!/usr/bin/env python3
"""Starts the built server on data_of_0008.zip, which the release of saved/0008 wrote.

Dee and Eve are directors. Under that release, Eve invited Fay and Gus, and Dee named a scenario "Live".
"""
import os, pathlib, zipfile
from served import signed_in, with_server


def check_invitations():
    """Only the invitation that Eve sends again is known to be hers."""
    dee = signed_in("dee@example.com")
    ids = {person["name"]: person["id"] for person in dee("people/list")}
    signed_in("eve@example.com")("people/invite_again", id=ids["Gus"])
    dee("people/set_disabled", id=ids["Eve"], is_disabled=True)
    assert [person["name"] for person in dee("people/list") if person["is_disabled"]] == ["Eve", "Gus"]


os.umask(0o077)
zipfile.ZipFile(pathlib.Path(__file__).with_suffix(".zip")).extractall("data")
with_server(check_invitations)
