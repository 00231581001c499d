#!/usr/bin/env python3
"""Joins two scenes in which 50 singers wear 200 garments of 30 pieces, so that each is replanned.

With --full, which takes over a minute, five roles of ten wear 2,000 garments in each of ten scenes.
"""
import sys

from harness import MEASURES, add, call, check_plan, fit, items, run

GARMENTS, STOCK, ROLES, SCENES = (2000, 4, 5, 10) if "--full" in sys.argv else (200, 30, 50, 1)


def renaming(_, lengths):
    body = dict.fromkeys(MEASURES, 900) | {"foot": 250}
    ids = [add("/singers", name="singer", measurements=body) for _ in range(50)]
    cast = {f"role {number}": ids[number::ROLES] for number in range(ROLES)}

    show = f"/productions/{add('/productions', name='chorus')}"
    stock = [fit(250, 10)] * STOCK
    garment = {"name": "cloak", "pattern": stock[0], "fabrics": lengths[:1], "stock": stock}
    garments = [add(f"{show}/garments", **garment) for _ in range(GARMENTS)]

    # The first role has scenes of its own, so its singers share pieces with another's.
    for name in cast:
        role = add(f"{show}/roles", name=name)
        for number in range(SCENES):
            scene = f"Act {number}" if name == "role 0" else f"Atc {number}"
            for start in range(0, GARMENTS, 50):
                add(f"{show}/outfits", role_id=role, scene=scene, garment_ids=garments[start:][:50])
    revival = f"/productions/{add(f'{show}/revival', name='revival', cast=cast)}"

    def rename(old, new):
        outfits = list(items(f"{revival}/outfits"))
        call("POST", f"{revival}/scenes/rename", {"from": old, "to": new}, 204)
        wanted = [one | {"scene": new} if one["scene"] == old else one for one in outfits]
        assert list(items(f"{revival}/outfits")) == wanted

    before = list(items(f"{revival}/garments"))
    rename("Atc 0", "act 0")
    assert list(items(f"{revival}/garments")) == before

    rename("act 0", "Act 0")
    assert check_plan(revival, dict.fromkeys(ids, body)) == GARMENTS
    to_sew = call("GET", f"{revival}/purchases")["to_sew"]
    assert [garment["pieces"] for garment in to_sew] == [ROLES - STOCK] * GARMENTS


run(renaming)
