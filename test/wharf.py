# What the scripts share: the built server, and people who call it as the page would.
import contextlib, datetime, http.client, json, os, re, subprocess, time, uuid

PORT = int(os.environ["PORT"])
connection = http.client.HTTPConnection("127.0.0.1", PORT)


@contextlib.contextmanager
def server(**settings):
    settings.update(ADMIN_EMAIL="admin@example.com", ADMIN_PASSWORD="a-password", SMTP="log")
    with open("log", "w") as log:
        process = subprocess.Popen([os.environ["PROGRAM"]], env=os.environ | settings, stdout=log, stderr=log)
    try:
        logged(r"ready (\d+)", after=0)
        yield
    finally:
        process.kill()
        process.wait()


def logged(pattern, after):
    for _ in range(6000):
        with open("log") as log:
            log.seek(after)
            if found := re.search(pattern, log.read()):
                return found[1]
        time.sleep(0.005)
    raise TimeoutError(pattern)


class Person:
    def __init__(self, name):
        self.email, self.cookie = f"{name}@example.com", ""

    # Returns the status and the reply.
    def try_call(self, export, /, **arguments):
        headers = {"content-type": "application/json", "cookie": self.cookie, "idempotency-key": uuid.uuid4().hex}
        headers["origin"] = f"http://127.0.0.1:{PORT}"
        connection.request("POST", f"/_calls/{export}", json.dumps(arguments).encode(), headers)
        reply = connection.getresponse()
        if cookies := reply.headers.get_all("set-cookie"):
            self.cookie = "; ".join(cookie.split(";")[0] for cookie in cookies)
        return reply.status, json.loads(reply.read())

    def call(self, export, /, **arguments):
        status, reply = self.try_call(export, **arguments)
        assert status == 200, f"{export}: {status} {reply}"
        return reply

    def posts(self, to):
        return self.call("offers/post", space=space(), price="1000", to=[other.id for other in to])

    def passes(self, offer_id, to, seen="1000"):
        self.call("offers/send", id=offer_id, seen=seen, commission={"fixed": "5"}, to=[other.id for other in to])

    def bids(self, offer_id, amount):
        self.call("bids/place", seen=self.call("offers/one", id=offer_id)["standing"]["offered"], amount=amount)

    def bids_received(self, offer_id):
        return self.call("bids/on_offer", id=offer_id)["received"]

    def open_offers(self):
        return sum("offered" in listing["standing"] for listing in self.call("offers/board"))


def admin():
    person = Person("admin")
    person.call("account/sign_in", email=person.email, password="a-password")
    return person


# Their addresses are made from their names, unless they're given `mailboxes`.
def arrives(names, mailboxes=None):
    people = [Person(mailbox) for mailbox in mailboxes or names]
    for name, person in zip(names, people):
        details, before = dict(name=name, email=person.email, password="a-password"), os.path.getsize("log")
        person.call("account/join", code=None, **details)
        person.call("account/join", code=logged(r"mail: +(\w{4}-\w{4}-\w{4})", before), **details)
    ids = {member["email"]: member["id"] for member in admin().call("people/list")}
    for person in people:
        person.id = ids[person.email]
    return people


def introduce(one, other):
    one.call("contacts/ask", email=other.email)
    other.call("contacts/ask", email=one.email)


# It has the longest text that's allowed.
def space():
    sails_at = datetime.datetime.now(datetime.timezone.utc) + datetime.timedelta(days=30)
    return dict(destination="🚢" * 60, tonnes=40, sails_at=sails_at.isoformat(), details="📦" * 500)
