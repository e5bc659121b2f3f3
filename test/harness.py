# What the scripts here and in slow/ share: running the built server, calling it, and the largest
# inputs that it allows. It has no #! line, so it isn't run as a script itself.
import contextlib, json, os, shutil, subprocess, sys, time, urllib.error, urllib.request

ADMIN = "the-admin-token-for-this-script"
PORT = int(os.environ.get("PORT", 8080))

# ## Copies of the server

servers = []


# This doesn't wait for the copy to listen.
def launch(port=PORT, **settings):
    env = {**os.environ, "ADMIN_TOKEN": ADMIN, "PORT": str(port), **settings}
    servers.append(subprocess.Popen([os.environ["PROGRAM"]], env=env))


def answers(port=PORT):
    try:
        return urllib.request.urlopen(f"http://127.0.0.1:{port}/healthz", timeout=60).status == 200
    except OSError:
        return False


def wait_until(condition):
    deadline = time.monotonic() + 120
    while not condition():
        assert time.monotonic() < deadline, "it took too long"
        assert all(server.poll() is None for server in servers), "a server ended"
        time.sleep(0.02)


def start(**settings):
    launch(**settings)
    wait_until(answers)


def kill_all():
    while servers:
        server = servers.pop()
        server.kill()
        server.wait()


# Starts a copy, and at the end kills any that are running.
@contextlib.contextmanager
def serving(**settings):
    try:
        start(**settings)
        yield
    finally:
        kill_all()


# ## Calls


class Refused(Exception):
    def __init__(self, request, status, body):
        super().__init__(f"{request}: {status} {body[:300]}")
        self.status = status


def call(token, method, path, body=None, seconds=60):
    request = urllib.request.Request(
        f"http://127.0.0.1:{PORT}{path}",
        method=method,
        data=None if body is None else json.dumps(body).encode(),
        headers={"authorization": f"Bearer {token}", "content-type": "application/json"},
    )
    try:
        with urllib.request.urlopen(request, timeout=seconds) as reply:
            return json.loads(reply.read() or "null")
    except urllib.error.HTTPError as e:
        raise Refused(f"{method} {path}", e.code, e.read()) from None


# Prints how long a call took, which has to be under `seconds`.
def timed(token, method, path, body=None, seconds=60):
    began = time.monotonic()
    reply = call(token, method, path, body, seconds)
    took = time.monotonic() - began
    print(f"{method} {path}: {took:.3f} s")
    assert took < seconds
    return reply


def whole_list(token, path, limit=100):
    items, after = [], ""
    while after is not None:
        page = call(token, "GET", f"{path}?limit={limit}&after={after}")
        items += page["items"]
        after = page.get("next")
    return items


def add_account(role, name="sam"):
    return call(ADMIN, "POST", "/accounts", {"name": name, "role": role})


# Months are numbered from January of the year 0.
def month_text(number):
    return f"{number // 12}-{number % 12 + 1:02}"


def job(start, end, skills):
    return {"employer": "Acme", "title": "Dev", "start": start, "skills": skills, **({"end": end} if end else {})}


def go(months, also=()):
    return {"required": [{"skill": "go", "months": months, "also": list(also)}]}


# ## The database


def skip_without_psql():
    if not shutil.which("psql"):
        with open(os.environ["SKIP_FILE"], "w") as skip:
            skip.write("it needs psql")
        sys.exit()


def sql(statement):
    command = ["psql", "-XAtq", "-v", "ON_ERROR_STOP=1", os.environ["DATABASE_URL"]]
    env = {**os.environ, "PGCLIENTENCODING": "UTF8"}
    done = subprocess.run(command, input=statement, env=env, stdout=subprocess.PIPE, encoding="utf-8", check=True)
    return done.stdout.strip()


# ## The largest inputs

# What a skill's name costs to read depends on its letters, so here's one of each kind.
SLOWEST_LETTER = "\U00016d6a"  # four bytes, and comes apart into three more of that size
LETTERS = [
    "\U00020000",  # four bytes, and nothing to normalize
    "\u1fd7",  # has a case, and two accents
    "\ud7a3",  # a Hangul syllable
    SLOWEST_LETTER,
]

LONGEST_LABEL = "\U00020000" * 200


# These only differ at their ends. The zero-width space gives each a key that's not its name.
def longest_skill(n, letter):
    return letter * 58 + "\u200b" + chr(0x20000 + n)


# 100 jobs from 1940 on, with 4,960 skills between them. 60 of those are in `largest_criteria`.
def largest_history(letter=SLOWEST_LETTER, end=None):
    def skills(n):
        return [longest_skill(100 + 50 * n + i, letter) for i in range(49)] + [held_skill(n % 60, letter)]

    return [{**job("1940-01", end, skills(n)), "employer": LONGEST_LABEL, "title": LONGEST_LABEL} for n in range(100)]


def held_skill(n, letter):
    return longest_skill(5500 + n, letter)


# 30 required and 30 preferred skills. `largest_history` earns 80% toward each by a related skill or,
# with `in_full`, all of its months by another name.
def largest_criteria(letter=SLOWEST_LETTER, months=1200, in_full=False):
    def need(n):
        also = [longest_skill(8000 + 20 * n + i, letter) for i in range(20)]
        related = [{"skill": longest_skill(6000 + 20 * n + i, letter), "percent": 80 + i} for i in range(20)]
        if in_full:
            also[-1] = held_skill(n, letter)
        else:
            related[0]["skill"] = held_skill(n, letter)
        return {"skill": longest_skill(n, letter), "months": months, "within_months": 1200, "also": also, "related": related}

    return {"required": [need(n) for n in range(30)], "preferred": [need(n) for n in range(30, 60)]}
