#!/usr/bin/env python3
"""Revives a chorus who are all on stage together, records their sewing and measures them again."""
from harness import Chorus, call, check_sewing, run


def on_stage_together(_, lengths):
    chorus = Chorus(lengths, lambda _, number: f"scene {number}")
    chorus.check_plan()
    call("PUT", f"{chorus.path}/cast", {"cast": chorus.cast})
    chorus.check_plan()
    check_sewing(chorus.path, chorus.cast, chorus.garments if chorus.is_full else 20)

    remeasured = {"name": "singer", "measurements": chorus.body | {"foot": 251}}
    for singer in chorus.ids:
        call("PUT", f"/singers/{singer}", remeasured)
    assert call("GET", f"{chorus.path}/cast")["remeasured"] == chorus.ids
    assert call("GET", f"{chorus.path}/purchases")["is_out_of_date"]


run(on_stage_together)
