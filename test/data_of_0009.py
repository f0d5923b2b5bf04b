#!/usr/bin/env python3
"""Starts the built server on data_of_0009.zip, which the release of saved/0009 wrote.

The mail relay was down, so both queues have mail waiting. Bo changed Roads and handed it in. Dee
returned Parks, disabled its head Ann, and named Bo in her place.
"""
import os, pathlib, re, time, zipfile
from served import signed_in, wait_for, with_server


def printed_mail():
    log = pathlib.Path("server.log").read_text()
    return sorted(re.findall(r'mail: not sent, to "(\w+)@example.com": "(.*)"', log))


def check_mail():
    signed_in("dee@example.com")
    wait_for(lambda: len(printed_mail()) >= 3)
    time.sleep(2)  # so that a mail too many would have come
    assert printed_mail() == [
        ("ann", "Dee has replaced you as head of Parks"),
        ("dee", "Roads: the ladder has been handed in"),
        ("dee", "Roads: the ladder has changed, and is out of the ranking"),
    ], printed_mail()


os.umask(0o077)
zipfile.ZipFile(pathlib.Path(__file__).with_suffix(".zip")).extractall("data")
with_server(check_mail)
with_server(check_mail)  # A restart sends none of them again.
