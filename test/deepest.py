#!/usr/bin/env python3
"""Revives 100 garments of 100 pieces, each worn by 50 singers who could have almost any piece."""
from harness import add, call, check_plan, check_sewing, fit, items, over_quota, run


def deepest(singers, lengths):
    show = f"/productions/{add('/productions', name='deepest')}"
    stock = [fit(350 + number, 300) for number in range(100)]
    garment = {"name": "coat", "pattern": stock[0], "fabrics": lengths, "stock": stock}
    garments = [add(f"{show}/garments", **garment) for _ in range(100)]
    over_quota(f"{show}/garments", **garment | {"stock": stock[:1]})

    cast, ids = {}, list(singers)
    for number in range(6):
        role = add(f"{show}/roles", name=f"role {number}")
        cast[f"role {number}"] = ids[number * 10 : number * 10 + 10]
        for half in garments[:50], garments[50:]:
            add(f"{show}/outfits", role_id=role, scene="a", garment_ids=half)
    over_quota(f"{show}/revival", name="revival", cast=cast | {"role 5": ids[50:51]})

    cast["role 5"] = ids[:10]
    revival = f"/productions/{add(f'{show}/revival', name='revival', cast=cast)}"
    assert check_plan(revival, singers) == 100

    check_sewing(revival, cast, 10)
    before = next(items(f"{revival}/garments"))
    path = f"{revival}/garments/{before['id']}"
    for fields in ["name", "pattern", "fabrics"], ["name", "pattern", "fabrics", "stock"]:
        call("PUT", path, {field: before[field] for field in fields})
        assert call("GET", path) == before
    assert call("DELETE", revival, status=409)["code"] == "has_sewing"


run(deepest)
