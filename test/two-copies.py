#!/usr/bin/env python3
"""Packers at two copies of the service carry buckets through a store as a pest is reported."""
from concurrent.futures import ThreadPoolExecutor

from service import running

BUCKETS = 40

with running(0) as first, running(1) as second:
    lab = first.post("/rooms", name="Lab", kind="clean")["id"]
    shed = first.post("/rooms", name="Shed", kind="store")["id"]
    island = first.post("/islands", name="Skua")["id"]
    sailing = first.post("/sailings", island_id=island, departs_at="2027-03-10T08:00:00Z")["id"]
    paths = []
    for n in range(BUCKETS):
        path = f"/containers/{first.post('/containers', label=f'B{n}', room_id=lab)['id']}"
        second.post(f"{path}/checks", result="clear")
        first.post(f"{path}/seal")
        paths.append(path)

    def carry(n):
        service = (first, second)[n % 2]
        if n == BUCKETS // 2:
            service.post(f"/rooms/{shed}/checks", result="pest")
        service.post(f"{paths[n]}/move", room_id=shed)
        status, _ = service.call("POST", f"{paths[n]}/board", {"sailing_id": sailing})
        assert status in (200, 409), status

    with ThreadPoolExecutor(8) as pool:
        list(pool.map(carry, range(BUCKETS)))

    assert len(second.get("/reinspections")["items"]) == BUCKETS
    in_shed = first.get(f"/events?room_id={shed}")["items"]
    [report] = [event["id"] for event in in_shed if event["action"] == "found_pest"]
    for event in first.get(f"/events?sailing_id={sailing}")["items"]:
        assert event["id"] < report, f"a bucket boarded after the report: {event}"
