# Runs the built server for a script, and calls its exports.
import contextlib, json, os, re, subprocess, time, urllib.request, uuid

URL, PASSWORD = os.environ["URL"], "a-long-password"


def client():
    opener = urllib.request.build_opener(urllib.request.ProxyHandler({}))
    cookies = []

    def call(export, **arguments):
        headers = {"Content-Type": "application/json", "Idempotency-Key": str(uuid.uuid4())}
        if cookies:
            headers["Cookie"] = "; ".join(cookies)
        body = json.dumps(arguments, separators=(",", ":")).encode()
        with opener.open(urllib.request.Request(f"{URL}/_calls/{export}", body, headers), timeout=60) as reply:
            cookies.extend(it.split(";")[0] for it in reply.headers.get_all("Set-Cookie", []))
            return json.loads(reply.read() or "null")

    return call


def wait_for_log(pattern):
    for _ in range(300):
        with open("server.log") as log:
            if found := re.search(pattern, log.read()):
                return found
        time.sleep(0.1)
    raise SystemExit(f"The server never logged {pattern}.")


def sign_in():
    manager, grader = client(), client()
    wait_for_log("listening")
    manager("account/sign_in", email="admin@example.com", password=PASSWORD)
    manager("people/invite", name="Joko", email="joko@example.com", role="grader")
    grader("reset/set_password", code=wait_for_log(r"http\S+#([\w.-]+)")[1], password=PASSWORD)
    grader("account/sign_in", email="joko@example.com", password=PASSWORD)
    return manager, grader


# Gives a manager and a grader, who are signed in.
@contextlib.contextmanager
def served():
    settings = {"ADMIN_EMAIL": "admin@example.com", "ADMIN_PASSWORD": PASSWORD, "SMTP": "log"}
    with open("server.log", "w") as log:
        server = subprocess.Popen([os.environ["PROGRAM"]], env=os.environ | settings, stdout=log, stderr=log)
    try:
        yield sign_in()
    finally:
        server.terminate()
        server.wait()


def today_in_java():
    return time.strftime("%Y-%m-%d", time.gmtime(time.time() + 7 * 3600))
