"""Starts the built server for the scripts in this folder, calls it, and checks its plans."""
import concurrent.futures
import contextlib
import http.client
import json
import os
import random
import subprocess
import sys
import threading
import time

TOKEN = "a token that only this script uses"
MEASURES = """height head neck shoulders chest underbust waist hips nape_to_waist sleeve upper_arm
    wrist hand waist_to_floor inseam outseam thigh calf ankle foot""".split()
rng = random.Random(1)
slowest = {}


def connect():
    return http.client.HTTPConnection("127.0.0.1", int(os.environ["PORT"]), timeout=150)


connection = connect()


def call(method, path, body=None, status=None, connection=connection):
    began = time.monotonic()
    headers = {"authorization": f"Bearer {TOKEN}", "content-type": "application/json"}
    connection.request(method, path, None if body is None else json.dumps(body), headers)
    reply = connection.getresponse()
    text = reply.read()
    wanted = status or {"GET": 200, "POST": 201, "PUT": 204, "DELETE": 204}[method]
    assert reply.status == wanted, (method, path, reply.status, text[:300])
    route = method + " " + "/".join(p for p in path.split("?")[0].split("/") if not p.isdigit())
    slowest[route] = max(slowest.get(route, 0), time.monotonic() - began)
    return json.loads(text) if text else None


def add(path, **body):
    return call("POST", path, body)["id"]


def over_quota(path, **body):
    assert call("POST", path, body, 409)["code"] == "over_quota"


def items(path):
    page = call("GET", path)
    yield from page["items"]
    while page.get("next"):
        page = call("GET", f"{path}?after={page['next']}")
        yield from page["items"]


def fit(foot, allowance):
    """Sizes differ only in the last measure, so that every comparison goes to the end."""
    sizes = dict.fromkeys(MEASURES, 900) | {"foot": foot}
    return [
        {"measure": measure, "size": size, "min": size - allowance, "max": size + allowance}
        for measure, size in sizes.items()
    ]


def add_singers(count):
    singers = {}
    for _ in range(count):
        measurements = dict.fromkeys(MEASURES, 900) | {"foot": rng.randint(200, 300)}
        singers[add("/singers", name="singer", measurements=measurements)] = measurements
    return singers


def revive_crowd(ids, roles, garments, stock, lengths, scenes_of):
    """Deals the singers into roles that all wear every garment, and revives that production.

    `scenes_of` gives the names of a role's scenes from its name. Returns the revival and its cast.
    """
    cast = {f"role {number}": ids[number::roles] for number in range(roles)}
    show = f"/productions/{add('/productions', name='crowd')}"
    design = {"name": "cloak", "pattern": stock[0], "fabrics": lengths[:1], "stock": stock}
    garment_ids = [add(f"{show}/garments", **design) for _ in range(garments)]
    for name in cast:
        role = add(f"{show}/roles", name=name)
        for scene in scenes_of(name):
            for start in range(0, garments, 50):
                worn = garment_ids[start:][:50]
                add(f"{show}/outfits", role_id=role, scene=scene, garment_ids=worn)
    return f"/productions/{add(f'{show}/revival', name='revival', cast=cast)}", cast


class Chorus:
    """A revival with 50 singers of one size, whom only being together keeps from sharing.

    They wear 200 garments of 30 pieces, in a role each. With --full, which takes over a minute,
    five roles of ten wear 2,000 garments in each of ten scenes.
    """

    def __init__(self, lengths, scene_name):
        """`scene_name` names a scene from a role's name and the scene's number."""
        self.is_full = "--full" in sys.argv
        self.garments, stock, roles, scenes = (2000, 4, 5, 10) if self.is_full else (200, 30, 50, 1)
        self.remakes = roles - stock
        self.body = dict.fromkeys(MEASURES, 900) | {"foot": 250}
        self.ids = [add("/singers", name="singer", measurements=self.body) for _ in range(50)]

        def scenes_of(role):
            return [scene_name(role, number) for number in range(scenes)]

        pieces = [fit(250, 10)] * stock
        self.path, self.cast = revive_crowd(
            self.ids, roles, self.garments, pieces, lengths, scenes_of
        )

    def check_plan(self):
        """Checks that every role has a piece of its own, and that no more are made than that."""
        assert check_plan(self.path, dict.fromkeys(self.ids, self.body)) == self.garments
        to_sew = call("GET", f"{self.path}/purchases")["to_sew"]
        assert [garment["pieces"] for garment in to_sew] == [self.remakes] * self.garments


@contextlib.contextmanager
def busy_colleague():
    """Until the block ends, someone adds a garment to another production five times a second."""
    path = f"/productions/{add('/productions', name='another')}/garments"
    garment = {"name": "hat", "pattern": fit(250, 10), "fabrics": []}
    done = threading.Event()

    def work():
        own = connect()
        while not done.wait(0.2):
            call("POST", path, garment, connection=own)

    with concurrent.futures.ThreadPoolExecutor() as pool:
        colleague = pool.submit(work)
        try:
            yield
        finally:
            done.set()
        colleague.result()


def check_one_wearer(piece, roles):
    """`roles` has the singers of each role that wears the piece's garment in one scene."""
    wearing = [ids for role in roles if (ids := set(role).intersection(piece["singer_ids"]))]
    assert len(wearing) <= 1 or len(set().union(*wearing)) == 1, piece


def check_plan(show, singers):
    """Checks a production against the spec, using nothing but the server's replies."""
    cast = call("GET", f"{show}/cast")["cast"]
    role_singers = {role["id"]: cast[role["name"]] for role in items(f"{show}/roles")}
    wearers, scenes = {}, {}
    for outfit in items(f"{show}/outfits"):
        for garment_id in outfit["garment_ids"]:
            wearers.setdefault(garment_id, set()).update(role_singers[outfit["role_id"]])
            roles = scenes.setdefault(garment_id, {}).setdefault(outfit["scene"], set())
            roles.add(outfit["role_id"])

    to_buy, sources = {}, []
    for garment in items(f"{show}/garments"):
        sources.append(garment["source_id"])
        dressed = [singer for piece in garment["pieces"] for singer in piece["singer_ids"]]
        assert sorted(dressed) == sorted(wearers.get(garment["id"], []))
        for piece in garment["pieces"]:
            for roles in scenes.get(garment["id"], {}).values():
                check_one_wearer(piece, [role_singers[role] for role in roles])
            if piece["work"] == "remake":
                limits = piece["fit"]
                for length in garment["fabrics"]:
                    fabric = length["fabric_id"]
                    to_buy[fabric] = to_buy.get(fabric, 0) + length["length_cm"]
            else:
                limits = garment["stock"][piece["number"] - 1]
            for singer in piece["singer_ids"]:
                body = singers[singer]
                assert all(s["min"] <= body[s["measure"]] <= s["max"] for s in limits)
                assert {s["measure"]: s["size"] for s in piece["fit"]} == body

    assert len(set(sources)) == len(sources)
    listed = call("GET", f"{show}/purchases")["fabrics"]
    assert {fabric["fabric_id"]: fabric["length_cm"] for fabric in listed} == to_buy
    return len(sources)


def record(show, garment, piece):
    sewn = {"singer_id": piece["singer_ids"][0], "fit": piece["fit"]}
    if piece["work"] == "alter":
        sewn["altered_number"] = piece["number"]
    call("POST", f"{show}/garments/{garment['id']}/sewn", sewn, 204)


def check_sewing(show, cast, count):
    """Records all of the work on the first `count` garments, and then sends the cast again."""

    def to_order():
        return [line["to_order_cm"] for line in call("GET", f"{show}/purchases")["fabrics"]]

    def sewn():
        pieces = (piece for garment in items(f"{show}/garments") for piece in garment["pieces"])
        return [(piece["fit"], set(piece["singer_ids"])) for piece in pieces if piece["was_sewn"]]

    work, before = list(items(f"{show}/work")), to_order()
    for garment in work[:count]:
        for piece in reversed(garment["pieces"]):  # so that each renumbers all the other remakes
            record(show, garment, piece)
    assert list(items(f"{show}/work")) == work[count:] and to_order() == before

    held = sewn()
    assert len(held) == sum(len(garment["pieces"]) for garment in work[:count]) > 0
    call("PUT", f"{show}/cast", {"cast": cast})
    assert sewn() == held

    once = list(items(f"{show}/garments"))
    call("PUT", f"{show}/cast", {"cast": cast})
    assert list(items(f"{show}/garments")) == once


def wait_for_server():
    for _ in range(300):
        try:
            connection.request("GET", "/healthz")
            return connection.getresponse().read()
        except OSError:
            connection.close()
            time.sleep(0.1)
    raise TimeoutError("the server didn't start")


def run(scene):
    """Calls scene with 160 singers and the lengths of 50 fabrics, and prints the slowest calls."""
    server = subprocess.Popen([os.environ["PROGRAM"]], env=os.environ | {"ADMIN_TOKEN": TOKEN})
    try:
        wait_for_server()
        supplier = add("/suppliers", name="Lyon", contact="")
        fabrics = [add("/fabrics", name="silk", supplier_id=supplier) for _ in range(50)]
        lengths = [{"fabric_id": fabric, "length_cm": 100_000 - fabric} for fabric in fabrics]
        scene(add_singers(160), lengths)
    finally:
        for route, seconds in slowest.items():
            print(f"{seconds:6.2f} s  {route}")
        server.terminate()
        server.wait()
