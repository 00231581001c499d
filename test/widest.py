#!/usr/bin/env python3
"""Revives a production of 500 roles, 2,000 outfits, and 2,000 garments of 50 fabrics each.

Three outfits in four are left empty, unless it's given --full, which takes over a minute.
"""
import sys

from harness import add, busy_colleague, call, check_plan, fit, items, over_quota, run


def widest(singers, lengths):
    show = f"/productions/{add('/productions', name='widest')}"
    garment = {"name": "coat", "pattern": fit(250, 10), "fabrics": lengths}
    garments = [add(f"{show}/garments", **garment) for _ in range(2000)]
    over_quota(f"{show}/garments", **garment)

    # Each set of 50 garments is worn by the same four singers, in about a dozen roles. Each role
    # has its own scene, so that this tries the planner for singers who are never together.
    cast, ids = {}, list(singers)
    for number in range(500):
        role, group = add(f"{show}/roles", name=f"role {number}"), number % 40
        cast[f"role {number}"] = ids[group * 4 : group * 4 + 4]
        worn = garments[group * 50 :][:50]
        outfit = {"role_id": role, "scene": f"scene {number}", "garment_ids": worn}
        add(f"{show}/outfits", **outfit)
        for _ in range(3):
            add(f"{show}/outfits", **outfit | ({} if "--full" in sys.argv else {"garment_ids": []}))
    over_quota(f"{show}/roles", name="one more")
    over_quota(f"{show}/outfits", **outfit)

    with busy_colleague():
        revival = f"/productions/{add(f'{show}/revival', name='revival', cast=cast)}"
    assert check_plan(revival, singers) == 2000
    assert len(list(items(f"{revival}/work"))) == 2000
    assert call("GET", f"{show}/work")["items"] == []

    for length in lengths * 20:
        add(f"{show}/orders", fabric_id=length["fabric_id"], length_cm=10**9)
    assert len(list(items(f"{show}/orders"))) == 1000
    listed = call("GET", f"{show}/purchases")["fabrics"]
    assert [line["ordered_cm"] for line in listed] == [20 * 10**9] * 50

    call("PUT", f"{revival}/cast", {"cast": cast})
    call("DELETE", f"{revival}/roles/{next(items(f'{revival}/roles'))['id']}")
    call("DELETE", revival)


run(widest)
