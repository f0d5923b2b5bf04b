#!/usr/bin/env python3
"""Takes the built server through a large budget: 40 departments, each with the longest ladder, and
as many scenarios as it can have."""
import itertools, random, re
from served import PASSWORD, new_client, signed_in, wait_for, with_server

DEPARTMENTS, STEPS, SCENARIOS, TOTAL = 40, 20, 10, 10**12


def invite_head(director):
    director("people/invite", name="Ann", email="ann@example.com", role="member")
    code = wait_for(lambda: re.search(r"/reset#([\w.-]+)", open("server.log").read()))[1]
    new_client()("reset/set_password", code=code, password=PASSWORD)
    head_id = next(person["id"] for person in director("people/list") if person["name"] == "Ann")
    return signed_in("ann@example.com"), head_id


def accept_ladder(director, head, ladder_id, amounts):
    steps = [
        {"id": level, "title": "t" * 80, "amount": amount, "buys": "b" * 1000}
        for level, amount in enumerate(amounts)
    ]
    head("ladders/save", id=ladder_id, change={"was": [], "now": steps})
    head("ladders/hand_in", id=ladder_id, revision=1)
    director("reviews/accept", id=ladder_id, revision=2)


def rank_budget():
    """Returns the budget's id, its turns, and each department's amounts."""
    director = signed_in("dee@example.com")
    head, head_id = invite_head(director)
    budget_id = director("budgets/add", terms={"name": "2028", "total": TOTAL}, currency="USD")
    amounts = {}
    for number in range(DEPARTMENTS):
        id = director("departments/add", details={"name": f"{number:02}", "head_id": head_id})
        amounts[id] = [random.randint(1, TOTAL // 200) for _ in range(STEPS)]
        accept_ladder(director, head, {"budget_id": budget_id, "department_id": id}, amounts[id])

    turns = list(amounts) * STEPS
    random.shuffle(turns)
    seen = {"turns": [], "revisions": [[id, 3] for id in amounts], "total": TOTAL}
    director("ranking/arrange", budget_id=budget_id, seen=seen, turns=turns)
    return budget_id, turns, amounts


def return_and_put_back(budget_id, turns, amounts):
    """Returns every ladder, and then puts each back by the lineup, as the page would."""
    director, head = signed_in("dee@example.com"), signed_in("ann@example.com")
    for id in random.sample(list(amounts), DEPARTMENTS):
        ladder_id = {"budget_id": budget_id, "department_id": id}
        director("reviews/send_back", id=ladder_id, revision=3, note="Look again.")
        head("ladders/hand_in", id=ladder_id, revision=4)
        director("reviews/accept", id=ladder_id, revision=5)

    for id in amounts:
        board = director("ranking/one", budget_id=budget_id)["board"]
        assert board["lineup"]["turns"] == turns and id in board["lineup"]["out"]
        back = {id, *board["turns"]}
        seen = {"turns": board["turns"], "revisions": [[it, 6] for it in amounts], "total": TOTAL}
        restored = [turn for turn in turns if turn in back]
        director("ranking/arrange", budget_id=budget_id, seen=seen, turns=restored)


def check_funding(budget_id, turns, amounts):
    director, head = signed_in("dee@example.com"), signed_in("ann@example.com")
    costs = [amounts[id][turns[:place].count(id)] for place, id in enumerate(turns)]
    sums = list(itertools.accumulate(costs))
    standings = director("overview/one", budget_id=budget_id)["standings"]
    for id, standing in zip(amounts, standings, strict=True):
        places = [place for place, turn in enumerate(turns) if turn == id]
        assert standing["funded"] == sum(costs[place] for place in places if sums[place] <= TOTAL)
        outcome = head("ladders/one", budget_id=budget_id, department_id=id)["outcome"]
        assert outcome["shortfall"] == min(sums[p] - TOTAL for p in places if sums[p] > TOTAL)


def add_scenarios(budget_id, turns, amounts):
    """Returns each scenario's id and turns. The first is published, and then taken back."""
    director, made = signed_in("dee@example.com"), []
    for number in range(SCENARIOS):
        id = director("scenario/add", budget_id=budget_id, name=f"Option {number}")
        seen = director("publishing/preview", id=id)["proposal"]["scenario"]
        made.append((id, random.sample(turns, len(turns))))
        director("scenario/arrange", id=id, seen=seen, turns=made[-1][1])

    replaced = {"budget_id": budget_id, "scenario_id": "replaced"}
    for id in [made[0][0], replaced]:
        director("publishing/publish", seen=director("publishing/preview", id=id)["proposal"])
    return [(replaced, made[0][1])] + made


def funded_steps(turns, amounts):
    steps = [(id, turns[:place].count(id)) for place, id in enumerate(turns)]
    sums = itertools.accumulate(amounts[id][level] for id, level in steps)
    return [step for step, cost in zip(steps, sums) if cost <= TOTAL]


def check_comparison(scenarios, budget_id, turns, amounts):
    page = signed_in("dee@example.com")("comparison/one", budget_id=budget_id)
    live = funded_steps(turns, amounts)
    for (_, tried), shown in zip(scenarios, page["scenarios"], strict=True):
        funded = funded_steps(tried, amounts)
        sums = [sum(amounts[id][level] for other, level in funded if other == id) for id in amounts]
        assert shown["funding"] == {"total": TOTAL, "funded": sum(sums), "by_department": sums}
        for side, own, others in [("gains", funded, live), ("losses", live, funded)]:
            rungs = [(it["rung"]["department_id"], it["rung"]["level"]) for it in shown["shift"][side]]
            assert rungs == [step for step in own if step not in others]


def check_kept_places(scenarios):
    """Every ladder has left each scenario, and none has been put back there."""
    director = signed_in("dee@example.com")
    for id, turns in scenarios:
        board = director("scenario/one", id=id)["board"]
        assert board["turns"] == [] and board["lineup"]["turns"] == turns


random.seed(1)
budget = with_server(rank_budget)
scenarios = with_server(add_scenarios, *budget)
with_server(check_comparison, scenarios, *budget)
with_server(check_funding, *budget)
with_server(return_and_put_back, *budget)
with_server(check_kept_places, scenarios)
with_server(check_funding, *budget)
