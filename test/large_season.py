#!/usr/bin/env python3
"""Plays a season of 12 periods, with 80 people asking for all, on the built server.

They then all take a spare place at once, in a period with one too few.
It fails if any of a screen's queries takes a second, or if the result breaks the limit.
"""
import concurrent.futures, os, random, re
from harness import PASSWORD, PLACES, Person, Refused, from_now, log, plan, running_server, wait_for

PEOPLE, PERIODS = 80, 12


def invite_team(sue):
    team = []
    for number in range(1, PEOPLE + 1):
        person, email, seen = Person(number), f"p{number}@example.com", len(log())
        sue.call("people/invite", name=f"Person {number}", email=email, role="staff")
        code = wait_for(lambda: re.search(r"/reset#([\w.-]+)", log()[seen:]))[1]
        person.call("reset/set_password", code=code, password=PASSWORD)
        person.call("account/sign_in", email=email, password=PASSWORD)
        team.append(person)
    return team


def play(sue):
    chance = random.Random(1)
    team = invite_team(sue)
    team_ids = [person.call("account/me")["id"] for person in team]
    plans = {}
    for number in range(PERIODS):
        holiday, listed = f"Holiday {number}", plan(number, from_now(3600))
        for year in (2024, 2025):
            refused = chance.sample(team_ids, PEOPLE // 3)
            sue.call("earlier_years/add", holiday=holiday, year=year, granted=[], refused=refused)
        plans[sue.call("planning/add", zone_name="UTC", plan=listed, holiday=holiday)] = listed

    season = sue.call("seasons/add", period_ids=list(plans), name="The year", limit=1)
    for person in team:
        for period in chance.sample(list(plans), PERIODS):
            person.call("requests/ask", id=period, seen=plans[period])

    for was, limit in [(1, 12), (12, 1), (1, 2)]:
        print(f"With a limit of {limit}")
        sue.call("seasons/set_limit", id=season, change={"was": was, "now": limit})
        team[0].timed("periods/list")
        team[0].timed("periods/in_season", id=season)
        sue.timed("season_lists/review", id=season)

    for number, (period, was) in enumerate(plans.items()):
        sue.call("planning/update", id=period, change={"was": was, "now": plan(number, from_now(5))})
    wait_for(lambda: sue.call("season_lists/review", id=season).get("obstacle") is None)
    sheet = sue.call("season_lists/review", id=season)["sheet"]
    sue.call("season_lists/confirm", seen=sheet)
    print("Once it's confirmed")
    assert sue.timed("season_lists/review", id=season)["sheet"] == sheet
    team[0].timed("periods/list")
    team[0].timed("records/mine")

    lines = [line for ranked in sheet["lists"] for line in ranked["lines"]]
    granted = [line["person_id"] for line in lines if line["status"] == "granted"]
    assert len(granted) == PERIODS * PLACES and max(map(granted.count, granted)) <= 2
    rush_for_spare_places(sue, team)


def rush_for_spare_places(sue, team):
    listed = {**plan(PERIODS, from_now(2)), "places": len(team) - 1}
    period = sue.call("planning/add", zone_name="UTC", plan=listed, holiday="Unwanted")
    wait_for(lambda: sue.call("lists/review", id=period).get("obstacle") is None)
    sue.call("lists/confirm", seen=sue.call("lists/review", id=period)["list"])

    def take(person):
        try:
            person.call("places/take_spare", id=period)
            return True
        except Refused as refusal:
            assert b"That place has gone" in refusal.args[2], refusal
            return False

    with concurrent.futures.ThreadPoolExecutor(16) as pool:
        assert list(pool.map(take, team)).count(False) == 1
    print("Once the spare places are taken")
    overview = team[0].timed("periods/one", id=period)["overview"]
    assert len(overview["away"]) == len(team) - 1 and overview["free"] == 0
    assert len(sue.timed("lists/review", id=period)["list"]["latecomers"]) == len(team) - 1
    team[0].timed("periods/list")


with running_server(os.environ["PROGRAM"]) as supervisor:
    play(supervisor)
