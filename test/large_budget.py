#!/usr/bin/env python3
"""Takes the built server through a large budget: 40 departments, each with the longest ladder."""
import itertools, random, re
from served import PASSWORD, new_client, signed_in, wait_for, with_server

DEPARTMENTS, STEPS, TOTAL = 40, 20, 10**12


def invite_head(director):
    director("people/invite", name="Ann", email="ann@example.com", role="member")
    code = wait_for(lambda: re.search(r"/reset#([\w.-]+)", open("server.log").read()))[1]
    new_client()("reset/set_password", code=code, password=PASSWORD)
    head_id = next(person["id"] for person in director("people/list") if person["name"] == "Ann")
    return signed_in("ann@example.com"), head_id


def accept_ladder(director, head, ladder_id, amounts):
    steps = [
        {"id": level, "title": "t" * 80, "amount": amount, "buys": "b" * 1000}
        for level, amount in enumerate(amounts)
    ]
    head("ladders/save", id=ladder_id, change={"was": [], "now": steps})
    head("ladders/hand_in", id=ladder_id, revision=1)
    director("reviews/accept", id=ladder_id, revision=2)


def rank_budget():
    """Returns the budget's id, its turns, and each department's amounts."""
    director = signed_in("dee@example.com")
    head, head_id = invite_head(director)
    budget_id = director("budgets/add", terms={"name": "2028", "total": TOTAL}, currency="USD")
    amounts = {}
    for number in range(DEPARTMENTS):
        id = director("departments/add", details={"name": f"{number:02}", "head_id": head_id})
        amounts[id] = [random.randint(1, TOTAL // 200) for _ in range(STEPS)]
        accept_ladder(director, head, {"budget_id": budget_id, "department_id": id}, amounts[id])

    turns = list(amounts) * STEPS
    random.shuffle(turns)
    seen = {"turns": [], "revisions": [[id, 3] for id in amounts], "total": TOTAL}
    director("ranking/arrange", budget_id=budget_id, seen=seen, turns=turns)
    return budget_id, turns, amounts


def return_and_put_back(budget_id, turns, amounts):
    """Returns every ladder, and then puts each back by the lineup, as the page would."""
    director, head = signed_in("dee@example.com"), signed_in("ann@example.com")
    for id in random.sample(list(amounts), DEPARTMENTS):
        ladder_id = {"budget_id": budget_id, "department_id": id}
        director("reviews/send_back", id=ladder_id, revision=3, note="Look again.")
        head("ladders/hand_in", id=ladder_id, revision=4)
        director("reviews/accept", id=ladder_id, revision=5)

    for id in amounts:
        board = director("ranking/one", budget_id=budget_id)["board"]
        assert board["lineup"]["turns"] == turns and id in board["lineup"]["out"]
        back = {id, *board["turns"]}
        seen = {"turns": board["turns"], "revisions": [[it, 6] for it in amounts], "total": TOTAL}
        restored = [turn for turn in turns if turn in back]
        director("ranking/arrange", budget_id=budget_id, seen=seen, turns=restored)


def check_funding(budget_id, turns, amounts):
    director, head = signed_in("dee@example.com"), signed_in("ann@example.com")
    costs = [amounts[id][turns[:place].count(id)] for place, id in enumerate(turns)]
    sums = list(itertools.accumulate(costs))
    standings = director("overview/one", budget_id=budget_id)["standings"]
    for id, standing in zip(amounts, standings, strict=True):
        places = [place for place, turn in enumerate(turns) if turn == id]
        assert standing["funded"] == sum(costs[place] for place in places if sums[place] <= TOTAL)
        outcome = head("ladders/one", budget_id=budget_id, department_id=id)["outcome"]
        assert outcome["shortfall"] == min(sums[p] - TOTAL for p in places if sums[p] > TOTAL)


random.seed(1)
budget = with_server(rank_budget)
with_server(check_funding, *budget)
with_server(return_and_put_back, *budget)
with_server(check_funding, *budget)
