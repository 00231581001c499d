#!/usr/bin/env python3
"""Revives 200 garments of 30 pieces, each worn by 50 singers who are all on stage together.

With --full, which takes over a minute, five roles of ten wear 2,000 garments in each of ten scenes.
"""
import sys

from harness import MEASURES, add, call, check_plan, check_sewing, fit, run

GARMENTS, STOCK, ROLES, SCENES = (2000, 4, 5, 10) if "--full" in sys.argv else (200, 30, 50, 1)


def chorus(_, lengths):
    # The singers are all one size, so only being together keeps them from sharing.
    body = dict.fromkeys(MEASURES, 900) | {"foot": 250}
    ids = [add("/singers", name="singer", measurements=body) for _ in range(50)]
    cast = {f"role {number}": ids[number::ROLES] for number in range(ROLES)}

    show = f"/productions/{add('/productions', name='chorus')}"
    stock = [fit(250, 10)] * STOCK
    garment = {"name": "cloak", "pattern": stock[0], "fabrics": lengths[:1], "stock": stock}
    garments = [add(f"{show}/garments", **garment) for _ in range(GARMENTS)]
    for name in cast:
        role = add(f"{show}/roles", name=name)
        for scene in range(SCENES):
            for start in range(0, GARMENTS, 50):
                worn = garments[start:][:50]
                add(f"{show}/outfits", role_id=role, scene=f"scene {scene}", garment_ids=worn)

    revival = f"/productions/{add(f'{show}/revival', name='revival', cast=cast)}"
    assert check_plan(revival, dict.fromkeys(ids, body)) == GARMENTS
    call("PUT", f"{revival}/cast", {"cast": cast})
    to_sew = call("GET", f"{revival}/purchases")["to_sew"]
    assert [garment["pieces"] for garment in to_sew] == [ROLES - STOCK] * GARMENTS
    check_sewing(revival, cast, GARMENTS if "--full" in sys.argv else 20)

    for singer in ids:
        call("PUT", f"/singers/{singer}", {"name": "singer", "measurements": body | {"foot": 251}})
    assert call("GET", f"{revival}/cast")["remeasured"] == ids
    assert call("GET", f"{revival}/purchases")["is_out_of_date"]


run(chorus)
