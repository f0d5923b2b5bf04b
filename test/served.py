"""Starts the built server and calls it, for the scripts in this folder."""
import json, os, subprocess, time, urllib.request, uuid

URL, PASSWORD = os.environ["URL"].rstrip("/"), "a-long-password"


def start_server():
    settings = {"ADMIN_EMAIL": "dee@example.com", "ADMIN_PASSWORD": PASSWORD, "SMTP": "log"}
    log = open("server.log", "a")
    return subprocess.Popen(os.environ["PROGRAM"], env=os.environ | settings, stdout=log, stderr=log)


def wait_for(attempt):
    for _ in range(300):
        try:
            if result := attempt():
                return result
        except OSError:
            pass
        time.sleep(0.1)
    raise TimeoutError(open("server.log").read())


def new_client():
    opener = urllib.request.build_opener(urllib.request.HTTPCookieProcessor())

    def call(export, **arguments):
        headers = {"Content-Type": "application/json", "Idempotency-Key": str(uuid.uuid4())}
        body = json.dumps(arguments).encode()
        request = urllib.request.Request(f"{URL}/_calls/{export}", body, headers)
        return json.loads(opener.open(request, timeout=30).read() or "null")

    return call


def signed_in(email):
    wait_for(lambda: urllib.request.urlopen(f"{URL}/healthz"))
    client = new_client()
    client("account/sign_in", email=email, password=PASSWORD)
    return client


def with_server(work, *arguments):
    server = start_server()
    try:
        return work(*arguments)
    finally:
        server.kill()
        server.wait()
